//! Reads a detector's clicks from standard input, and says how many whales were diving.
mod input;
mod log;
mod options;

use log::Log;
use options::Options;
use std::error::Error;
use std::io;
use std::process::ExitCode;
use stet_clicktrains::{Report, Separator};

type Result<T> = std::result::Result<T, Box<dyn Error>>;

fn main() -> ExitCode {
    match run() {
        Ok(()) => ExitCode::SUCCESS,
        Err(error) => {
            eprintln!("listen: {error}");
            ExitCode::FAILURE
        }
    }
}

fn run() -> Result<()> {
    let options = Options::parse(std::env::args().skip(1))?;
    let mut separator = Separator::new(&options.settings)?;
    let mut log = Log::new(io::stdout().lock(), &options);

    for line in input::lines(io::stdin().lock()) {
        let (number, text) = line?;
        let report =
            push_line(&mut separator, &text).map_err(|why| format!("line {number}: {why}"))?;
        log.write(&report)?;
    }

    Ok(log.close(&separator.finish()?)?)
}

fn push_line(separator: &mut Separator, text: &str) -> Result<Report> {
    Ok(separator.push(&[input::parse_click(text)?])?)
}
