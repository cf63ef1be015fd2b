[package]
name = "import-job"
version = "0.1.0"
edition = "2021"

[dependencies]
stet_contacts = { path = "../../dist/rust" }
