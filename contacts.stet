// Groups duplicate customer records, and builds one combined record for each group.
