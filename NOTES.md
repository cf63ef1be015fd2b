# Notes

## Open questions
- **Does a name with an address justify a merge?** The spec only rules out an address alone. Here a
  full name with a street address does, since many mailing lists hold nothing else. So a parent and
  child with one name and one address are merged, unless a birth date, a "Jr", a middle name or a
  known-different pair tells them apart.
- **Which wins, a trusted source's old address or a doubtful source's new one?** Here the ranking
  does. A caller who wants the newest gives the sources the same rank for that field.
- **Where does a record go when it matches two people equally well?** Here it joins the one whose id
  sorts first, and its match with the other is returned for review.

## Rules that must always hold
1. No customer is lost or counted twice: every input record is in exactly one group.
2. Records known to be different never end up together, even through a chain of other matches.
3. Nothing is made up: every merged value is the exact text of a record in its group, and names it.
4. A shared address alone never justifies a merge.
5. No merge is unexplained: a group's matches connect all of its records, each with its evidence.
6. A field is only left empty if it's blank in every record of the group.
7. Only the caller changes the database: the library reads and writes nothing outside the call.
