{"cap":900.00,"classes":[{"name":"homes","allowance":0.00,"margin":0}],"claims":{"Ann":{"C1":{"class":"homes","status":"assessed","amount":1000.00},"c1":{"class":"homes","status":"assessed","amount":1000.00}},"Ben":{"C2":{"class":"homes","status":"assessed","amount":1000.00}}},"advances":{},"rounds":[]}