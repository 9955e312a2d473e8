// Follows "Running a review" in README.md, step by step.
import test_tabs { css, open_tab }
import server/scenarios { checkpoint }
import ./account { mailed_code, sign_in_by_form, signed_in }
import ./helpers/browsing { decide_in, download }
import ./main { play }

test "the README's example runs as it says" with scenarios, test_tabs {
  play(() => {
    (office, since) = (signed_in("admin").open_tab("/"), checkpoint())
    for label in ["Employees", "Import", "Preview a sample company", "Apply 47 changes"] {
      office.click(label)
    }

    for label in ["Reviews", "Start a review"] { office.click(label) }
    expect office.has_text(css("output"), "14 of 223 permissions would be flagged")
    for label in ["Start the review", "Reviewers", "Invite Omar Farouk"] { office.click(label) }

    omar = open_tab("/reset#{mailed_code("omar", since)}", browser: "private")
    omar.type("Password", "a-password")
    for label in ["Set password", "Sign in with it"] { omar.click(label) }
    sign_in_by_form(omar, "omar", "a-password")
    expect omar.is_visible("3 permissions need a second look")
    omar.click("Start with the rarest")
    expect omar.is_visible("0 of 8 peers hold ADP Payroll")
    decide_in(omar, "No, withdraw it", "She left Finance")
    expect omar.is_visible("Quinn Murphy · Zendesk")
    omar.click("Rosa Alvarez (rosa@example.com)")
    decide_in(omar, "Yes, keep it", "Escalations", button: "Save 2 decisions")
    expect omar.is_visible("Nothing is waiting for you")

    office.click("Removals")
    expect office.is_visible("1 to do")
    office.click("Confirm removal of ADP Payroll from Dana Whitfield")
    for label in ["It's removed", "Reviews", "March 2027 review", "Close the review"] {
      office.click(label)
    }

    expect office.has_text(css("dialog"), "11 flags will be recorded as not decided.")
    office.click("Close it")
    sheet = download(office)
    expect sheet.rows.size == 14
    expect sheet.under(["Employee", "System", "Peers", "Holders", "Status"])[2]
      == ["Dana Whitfield", "ADP Payroll", "8", "0", "Withdrawn"]
    expect sheet.under(["Decided by", "Decider's address", "Reason"])[2]
      == ["Omar Farouk", "omar@example.com", "She left Finance"]
  })
}
