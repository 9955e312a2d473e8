// The frame around every screen that needs an account.
import avatar { Avatar }
import icons { Icon }
import router
import widgets/dialog
import widgets/menus
import widgets/toasts
import widgets/tooltips
import ../../src/account { Me }
import ./layout { Layout }

pub view Shell(children: view()) in Layout {
  live me = await Server.account.me()

  // This shows what other people do, as they do it.
  task live { await Server.follow_changes() }

  <div class="shell">
    <header>
      <a class="brand" href="/"><Icon name={icons.scan_eye}/>"Unusual Access"</a>
      <nav>
        <a href="/" aria-current={current("queue")}><Icon name={icons.inbox}/>"Queue"</a>
        <a href="/reviews" aria-current={current("reviews")}>
          <Icon name={icons.clipboard_list}/>"Reviews"
        </a>
        if @me.role is not :manager {
          <a href="/approvals" aria-current={current("approvals")}>
            <Icon name={icons.calendar_check}/>"Approvals"
          </a>
          <a href="/removals" aria-current={current("removals")}>
            <Icon name={icons.shield_minus}/>"Removals"
          </a>
        }
        if @me.role is :admin {
          <a href="/employees" aria-current={current("employees")}>
            <Icon name={icons.users}/>"Employees"
          </a>
          <a href="/people" aria-current={current("people")}>
            <Icon name={icons.key_round}/>"Accounts"
          </a>
        }
      </nav>
      <div class="row"><AccountMenu me={@me}/></div>
    </header>
    children()
  </div>
  <dialog.ConfirmDialog/>
  <toasts.ToastList/>
  <tooltips.Tooltips/>
}

fn current(section: Str) -> Literal? {
  if (router.segments().first() else "queue") == section { "page" } else { none }
}

view AccountMenu(me: Me) {
  <menus.Menu class="ghost" aria-label="Account of {me.name}">
    view label() {
      <Avatar name={me.name}/> <span class="wide-only">{me.name}</span>
    }
    <menus.MenuLink href="/account">"Your account"</menus.MenuLink>
    <menus.MenuItem on.click={Server.sign_out("/")}>"Sign out"</menus.MenuItem>
  </menus.Menu>
}
