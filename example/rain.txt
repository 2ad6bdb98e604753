2027-01-04
2027-01-05  # the Cafe's replacement day
2027-01-08
