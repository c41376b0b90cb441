//! Reads a detector's clicks, one to a line.
use crate::Result;
use std::io::{self, BufRead};
use stet_clicktrains::Click;

const HEADER: &str = "time_us,strength_db,difference_us";

/// A spreadsheet puts this at the start of a file that it saves.
const BYTE_ORDER_MARK: char = '\u{feff}';

/// Returns each line that should hold a click, with its number. Empty lines and headers are skipped
/// wherever they are, so that files can be joined.
pub fn lines(reader: impl BufRead) -> impl Iterator<Item = io::Result<(usize, String)>> {
    (1..).zip(reader.lines()).filter_map(|(number, line)| {
        line.map(|text| cleaned(number, text).map(|text| (number, text))).transpose()
    })
}

fn cleaned(number: usize, mut text: String) -> Option<String> {
    if number == 1 && text.starts_with(BYTE_ORDER_MARK) {
        text.remove(0);
    }
    (!["", HEADER].contains(&text.trim())).then_some(text)
}

pub fn parse_click(text: &str) -> Result<Click> {
    let [time, strength, difference] = text.split(',').map(str::trim).collect::<Vec<_>>()[..]
    else {
        return Err(format!("expected {HEADER}").into());
    };
    Ok(Click {
        time_us: time.parse()?,
        strength_db: strength.parse()?,
        difference_us: difference.parse()?,
    })
}
