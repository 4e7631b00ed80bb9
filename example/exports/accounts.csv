tax_code,number,old_number,stripe_id,company,region,created_by
GB123,902,17,cus_9XkQ2,Acme Corp,EU,31
US456,17,555,cus_1Ab,Initech,NULL,
