id	source	updated	name	email	phone	address	birth_date
c1	crm	2019-05-02	Robert Smith	rsmith@example.com	(217) 555-0134	9 Oak Rd, Springfield	1980-03-14
s1	shop	2026-11-20	Bob Smith	RSmith@Example.com		12 Elm St, Springfield
s2	shop	2025-02-07	Robert Smiht		+1 217 555 0134	n/a
c2	crm	2026-01-15	Anna Smith	anna@example.com		12 Elm Street, Springfield
s3	shop	2026-06-30	A. Smith			12 Elm St., Springfield
c3	crm	2024-09-09	John Lee		217-555-0188
c4	crm	2024-09-09	John Lee	jlee@example.com
s4	shop		Johnny Lee	jlee@example.com	217-555-0188
