Jan  6 12:17:31 worker[902]: job 4417 failed for account 902
Jan  6 12:17:32 worker[902]: retrying 4417 for 902 in 17 seconds
Jan  6 12:17:33 api[31]: GET /accounts/903/jobs/4418 200 took 12.6 ms
Jan  6 12:17:34 api[31]: {"event":"reassign","job_ids":[4418, 5120],"assignee":31}
Jan  6 12:17:35 audit[6]: access denied to 902
Jan  6 12:17:36 audit[6]: the customer affected is 17, see export-4417.log
