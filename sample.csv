id,payee,amount
p1,Ann Lee,400.00
p2,Bo Chen,600.00
p3,Cy Diaz,12.75
p4,Di Evans,250.50
p5,Ed Ford,80.00
p6,Flo Gray,999.99
