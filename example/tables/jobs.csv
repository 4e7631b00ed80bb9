id,name,account_id
4417,nightly-export,902
4418,invoice-run,903
5120,reindex,17
