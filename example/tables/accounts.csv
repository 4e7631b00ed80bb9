id,name,owner_id
17,Initech,902
902,Acme Corp,17
903,Globex,31
