id,name
6,Payments
12,Platform
