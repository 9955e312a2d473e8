// A made-up company of 47 people, for trying the app and for showing what a file should look like.
const company: [u8] = embed "sample_company.csv"

pub fn company_csv() -> Text { company.utf8_lossy() }
