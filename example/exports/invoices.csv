id,title,payer
7,Setup,cus_9XkQ2
