# Other words for a table's rows. They work in the text, and as the names of link columns.
users: owner, assignee
accounts: acct, customer

# Words that come before a number that isn't an ID.
not ids: shard
