{"cap":1000.00,"classes":[{"name":"homes","allowance":0.00},{"name":"contents","allowance":0.00}],"claims":{"ann":{},"Ann":{"C1":{"class":"homes","status":"assessed","amount":1000.00}},"Ben":{"C2":{"class":"homes","status":"assessed","amount":1000.00}}},"advances":{"A1":{"household":"ann","amount":200.00}},"rounds":[]}