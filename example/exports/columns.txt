[accounts]
id: number
also: old_number
also: stripe_id
name: {company} ({region})
name: {company}
link: created_by -> users
ignore: tax_code

[invoices]
link: payer -> accounts by stripe_id

[users]
name: {first_name} {last_name}
