[package]
name = "listen"
version = "0.1.0"
edition = "2021"

[dependencies]
stet_clicktrains = { path = "../../dist/rust" }
