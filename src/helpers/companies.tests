// The companies that scenes start from.
import server/scenarios { TestClient }
import ../../share/sample
import ../account { signed_in }
import ../people { address_of, invited }
import ./directory { headings, import_file }
import ./reviewing { starting }

// ## The sample company

// Loads the sample company, and returns the administrator.
pub fn sample_company() -> TestClient {
  admin = signed_in("admin")
  import_file(admin, sample.company_csv())
  admin
}

// Also starts review 1, which has 14 flags.
pub fn sample_review() -> TestClient {
  admin = sample_company()
  _ = admin.send(starting("Spring review"))
  admin
}

// In the sample's review, this flag asks Omar about Dana's access to payroll.
pub const danas_payroll = 3

// ## A team with one flag

// Eight Sales Reps have Mail. Ann also has Vault, which is all that a review flags, and reports to
// Mia. `ann` and `mia` are their addresses.
pub fn team_file(ann: Str = "ann", mia: Str = "mia", vault: Str = "Vault") -> Text {
  var file = headings + "Ann,{address_of(ann)},Sales,Rep,{address_of(mia)},Mail;{vault}\n"
  file.add("Mia,{address_of(mia)},Sales,Rep,,Mail\n")
  for number in 1..=6 {
    file.add("Rep {number},rep{number}@example.com,Sales,Rep,,Mail\n")
  }

  file
}

// Imports that team, and returns the administrator.
pub fn sales_team(file: Str = team_file()) -> TestClient {
  admin = signed_in("admin")
  import_file(admin, file)
  admin
}

// ## A department with five flags

const named_staff = headings + """
  Mia,mia@example.com,Sales,Lead,,Mail
  Ann,ann@example.com,Sales,Rep,mia@example.com,Mail;Vault
  Bo,bo@example.com,Sales,Rep,mia@example.com,Mail;Vault;Wiki
  Cy,cy@example.com,Sales,REP,mia@example.com,Mail;vault
  Di,di@example.com,Sales,Analyst,mia@example.com,Mail;Vault
  """

pub fn department_file(more_rows: Str = "") -> Text {
  var file = "{named_staff}\n{more_rows}"
  for number in 1..=13 {
    file.add("Rep {number},rep{number}@example.com,Sales,Rep,mia@example.com,Mail\n")
  }

  file
}

// Starts Spring, in which flag 1 is Bo's Wiki, and flags 2 to 5 are Ann's, Bo's, Cy's and Di's
// Vault. Returns the administrator and Mia.
pub fn spring(more_rows: Str = "") -> (TestClient, TestClient) {
  spring_of(department_file(more_rows: more_rows))
}

pub fn spring_of(file: Str) -> (TestClient, TestClient) {
  (admin, (mia, _)) = (signed_in("admin"), invited("mia"))
  import_file(admin, file)
  _ = admin.send(starting("Spring"))
  (admin, mia)
}
