name	rank	address_rank
crm	1	1
shop	2	1
