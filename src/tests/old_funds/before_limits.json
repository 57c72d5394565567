{"cap":3000.00,"classes":[{"name":"homes","allowance":1000.00,"margin":0}],"claims":{"Ann":{"C1":{"class":"homes","status":"assessed","amount":1000.00}},"Ben":{"C2":{"class":"homes","status":"assessed","amount":3000.00}},"Chen":{"C3":{"class":"homes","status":"open","amount":1000.00}}},"advances":{},"rounds":[{"number":1,"percentages":[{"stet_version":2,"class":"homes","percent":50.000000,"assessed_claims":2,"margin":0,"expected":50.000000}],"payments":{"Ann":{"amount":500.00,"to_date":500.00},"Ben":{"amount":1500.00,"to_date":1500.00}},"balance":{"paid_before":0.00,"paid_now":2000.00,"reserved_for_open":500.00,"reserved_for_unreported":500.00,"unallocated":0.00},"warnings":{"overruns":{},"fallen":[],"overpaid":{},"over_advanced":{}}}]}