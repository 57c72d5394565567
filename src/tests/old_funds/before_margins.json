{"cap":1200.00,"classes":[{"name":"homes","allowance":1000.00}],"claims":{"Ann":{"C1":{"class":"homes","status":"assessed","amount":1000.00}},"Ben":{"C2":{"class":"homes","status":"open","amount":1000.00}}},"advances":{},"rounds":[{"number":1,"percentages":[{"class":"homes","percent":40.000000,"assessed_claims":1}],"payments":{"Ann":{"amount":400.00,"to_date":400.00}},"balance":{"paid_before":0.00,"paid_now":400.00,"reserved_for_open":400.00,"reserved_for_unreported":400.00,"unallocated":0.00},"warnings":{"fallen":[],"overpaid":{},"over_advanced":{}}}]}