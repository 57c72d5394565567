{"cap":1000.00,"classes":[{"name":"homes","allowance":0.00,"margin":0}],"claims":{"Aroha":{"C-1":{"class":"homes","status":"assessed","amount":1000.00}},"Ben":{"C-2":{"class":"homes","status":"assessed","amount":1500.00,"last_estimate":500.00}},"Chen":{"C-3":{"class":"homes","status":"assessed","amount":1500.00}}},"advances":{"A-1":{"household":"Aroha","amount":100.00}},"rounds":[{"number":1,"percentages":[{"stet_version":2,"class":"homes","percent":40.000000,"assessed_claims":1,"margin":0,"expected":40.000000}],"payments":{"Aroha":{"amount":300.00,"to_date":400.00}},"balance":{"paid_before":100.00,"paid_now":300.00,"waiting":0.00,"reserved_for_open":200.00,"reserved_for_unreported":400.00,"unallocated":0.00},"warnings":{"overruns":{},"fallen":[],"overpaid":{},"over_advanced":{}}},{"number":2,"percentages":[{"stet_version":2,"class":"homes","percent":20.000000,"assessed_claims":3,"margin":0,"expected":20.000000}],"payments":{"Ben":{"amount":300.00,"to_date":300.00},"Chen":{"amount":300.00,"to_date":300.00}},"balance":{"paid_before":400.00,"paid_now":600.00,"waiting":0.00,"reserved_for_open":0.00,"reserved_for_unreported":0.00,"unallocated":0.00},"warnings":{"overruns":{},"fallen":[{"class":"homes","round":1,"percent":40.000000,"shortfall":600.00}],"overpaid":{"Aroha":200.00},"over_advanced":{}}}]}