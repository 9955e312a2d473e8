import test_tabs { css }
import server/scenarios { becomes_true, wait }
import ./account { signed_in }
import ./helpers/browsing { decide_in }
import ./helpers/companies { sample_review }
import ./helpers/reviewing { deciding, flag_for }
import ./main { play }
import ./people { invited }

with scenarios, test_tabs

test "a manager works through their flags, rarest first, and comes back to one that they skipped" {
  play(() => {
    (admin, tab) = (sample_review(), invited("maya").0.open_tab("/"))
    expect tab.is_visible("3 permissions need a second look")
    expect tab.texts(css("aside strong")) == ["Jonas Weber", "Priya Raman", "Tomás Herrera"]
    expect tab.texts(css("aside .badge")) == ["0 of 11 peers", "1 of 11 peers", "1 of 11 peers"]

    tab.click("Start with the rarest")
    decide_in(tab, "No, withdraw it", "He has left Sales.")
    expect tab.is_visible("Priya Raman · AWS Production") and tab.value("Reason") == ""
    expect not tab.is_checked("No, withdraw it")
    tab.click("Next flag")
    decide_in(tab, "No, withdraw it", "The migration is over.")
    decide_in(tab, "Yes, keep it", "She's on call.")
    expect tab.is_visible("Nothing is waiting for you") and tab.is_visible("3 of 3 decided")
    expect [2, 9, 10].map(number => flag_for(admin, number).status)
      == [:withdrawn, :kept, :withdrawn]
  })
}

test "J and K move through the queue, except while a reason is being typed" {
  play(() => {
    tab = sample_review().open_tab("/queue/1/1")
    tab.press("j")
    tab.press("j")
    tab.press("k")
    expect tab.address() == "/queue/1/2"
    tab.press_in("Reason", "j")
    expect tab.address() == "/queue/1/2"
  })
}

test "a reason is still there after a look at the next flag" {
  play(() => {
    tab = sample_review().open_tab("/queue/1/9")
    tab.type("Reason", "She's on call until June.")
    tab.click("Next flag")
    tab.click("Previous flag")
    expect tab.value("Reason") == "She's on call until June."
  })
}

type Trip = buttons | keys | links | back | reload

test "an unsaved decision stays with its own flag, however the reviewer leaves and comes back" {
  set_time_limit(5m)
  play(() => {
    admin = sample_review()
    tab = admin.open_tab("/queue/1/2")
    tab.type("Reason", "He has left Sales.")
    tab.click("No, withdraw it")
    match each(Trip.links, :reload, :buttons, :keys, :back) {
      :buttons => for label in ["Previous flag", "Next flag"] { tab.click(label) }
      :keys => for key in ["j", "k"] { tab.press(key) }
      :links => for number in [3, 2] { tab.click(css("aside a[href='/queue/1/{number}']")) }
      :back => {
        tab.click("Next flag")
        expect tab.value("Reason") == "" and not tab.is_checked("No, withdraw it")
        tab.back()
      }
      :reload => tab.reload()
    }

    tab.click("Save decision")
    saved = flag_for(admin, 2)
    expect saved.status is :withdrawn and saved.reason == "He has left Sales."
  })
}

test "a security reviewer's queue has every flag but their own, and follows others' decisions" {
  play(() => {
    (admin, tab) = (sample_review(), invited("alex", :security).0.open_tab("/"))
    expect tab.is_visible("All (13)") and not tab.is_visible("Alex Morgan")
    admin.send(deciding(2, :keep))
    expect becomes_true(15s, () => tab.is_visible("All (12)"))
    tab.click("Asked of me (1)")
    expect tab.texts(css("aside strong")) == ["Henrik Olsen"]
  })
}

test "a decision whose reply is lost isn't taken for someone else's" {
  set_time_limit(5m)
  play(() => {
    tab = sample_review().open_tab("/queue/1/1")
    tab.set_network(each(:lost_request(1), :lost_reply(1), :repeat(5s)))
    decide_in(tab, "Yes, keep it", "He runs IT.")
    wait(45s)
    expect tab.address() == "/queue/1/2" and not tab.has_text(css("body"), "already")
    tab.back()
    expect tab.is_visible("Kept") and not tab.is_visible("Discard")
  })
}

test "with no review open, only an administrator is offered one" {
  play(() => {
    expect signed_in("admin").open_tab("/").is_visible("Start a review")
    tab = invited("maya").0.open_tab("/")
    expect tab.is_visible("No review is open") and not tab.is_visible("Start a review")
    tab.click("Account of maya")
    tab.click("Sign out")
    expect tab.is_visible("Sign in")
  })
}
