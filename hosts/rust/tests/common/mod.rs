use stet_clicktrains::Settings;

/// The default settings, for hydrophones 3 meters apart.
pub fn usual() -> Settings {
    Settings::with_defaults(3.0)
}
