# Duplicate Contact Merger

A library for Rust that groups duplicate customer records, and builds one combined record for each
group.
