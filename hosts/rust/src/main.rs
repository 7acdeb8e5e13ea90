//! Prints the board's report on a sample release. A real tool would load the dossier from its store.

mod page;
mod sample;

use std::error::Error;

fn main() -> Result<(), Box<dyn Error>> {
    let dossier = sample::lander();
    let report = stet_evidence::assess(&dossier)?;
    page::write(&mut std::io::stdout().lock(), &dossier.release, &report)?;
    Ok(())
}
