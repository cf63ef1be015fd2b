group c1 s1 s2
  name    Robert Smith                 from c1 (crm)
  email   rsmith@example.com           from c1 (crm)
  phone   (217) 555-0134               from c1 (crm)
  address 12 Elm St, Springfield       from s1 (shop)
  born    1980-03-14                   from c1 (crm)
  match   c1 s1 scores 125: name nickname +45, email same +80, address different +0
  match   c1 s2 scores 75: name typo +40, phone same +35
group c2
  name    Anna Smith                   from c2 (crm)
  email   anna@example.com             from c2 (crm)
  address 12 Elm Street, Springfield   from c2 (crm)
group s3
  name    A. Smith                     from s3 (shop)
  address 12 Elm St., Springfield      from s3 (shop)
group c3
  name    John Lee                     from c3 (crm)
  phone   217-555-0188                 from c3 (crm)
group c4 s4
  name    John Lee                     from c4 (crm)
  email   jlee@example.com             from c4 (crm)
  phone   217-555-0188                 from s4 (shop)
  match   c4 s4 scores 125: name nickname +45, email same +80
review c3 s4 scores 80: name nickname +45, phone same +35
  not merged, because c3 and c4 are known to be different
review c2 s3 scores 60: name partial +25, address same +35
  not merged, because the evidence is too weak
warning s2: address placeholder
