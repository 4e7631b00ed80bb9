id,created_at,password_hash,first_name,last_name
31,2025-03-02,x,Priya,Nair
