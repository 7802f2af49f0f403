[package]
name = "operator"
version = "0.1.0"
edition = "2021"

[dependencies]
stet_crewboat = { path = "../../dist/rust" }
