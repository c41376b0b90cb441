//! Reads the command line.
use crate::Result;
use stet_clicktrains::{Sector, Settings};

const USAGE: &str =
    "usage: listen SPACING_METERS [--clicks] [--whales] [--ignore FROM TO] < clicks.csv";

pub struct Options {
    pub settings: Settings,
    pub shows_clicks: bool,
    /// Whether whales are listed in place of trains.
    pub shows_whales: bool,
}

impl Options {
    pub fn parse(mut args: impl Iterator<Item = String>) -> Result<Options> {
        let spacing = args.next().ok_or(USAGE)?;
        let (mut shows_clicks, mut shows_whales) = (false, false);
        let mut ignored_sector = None;
        while let Some(flag) = args.next() {
            match flag.as_str() {
                "--clicks" if !shows_clicks => shows_clicks = true,
                "--whales" if !shows_whales => shows_whales = true,
                "--ignore" if ignored_sector.is_none() => {
                    let lower_degrees = parse_bearing(args.next())?;
                    let upper_degrees = parse_bearing(args.next())?;
                    ignored_sector = Some(Sector { lower_degrees, upper_degrees });
                }
                _ => return Err(USAGE.into()),
            }
        }

        let spacing_m = spacing.parse().map_err(|_| USAGE)?;
        let settings = Settings { ignored_sector, ..Settings::with_defaults(spacing_m) };
        Ok(Options { settings, shows_clicks, shows_whales })
    }
}

fn parse_bearing(arg: Option<String>) -> Result<f64> {
    let text = arg.ok_or("--ignore needs two bearings, and one is missing")?;
    Ok(text.parse().map_err(|_| format!("--ignore needs two bearings, and {text:?} isn't one"))?)
}
