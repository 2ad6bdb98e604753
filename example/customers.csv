name,start,weeks,access
Corner Cafe,2027-01-04,1,mon-fri
"Mrs Okafor, 12 Elm Road",2026-12-07,4,mon thu
Dental Surgery,2027-01-05,1,tue
"Mr Lind, 3 Mill Lane",2026-11-27,6,any
Library,2027-01-06,4,wed
