id,name,team_id
17,Dana Okafor,6
31,Priya Nair,12
902,Lee Chen,12
