[package]
name = "board_report"
version = "0.1.0"
edition = "2021"

[dependencies]
stet_evidence = { path = "../../dist/rust" }
