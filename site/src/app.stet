// The page. Each screen is a view with an address. To add one, write it in a file of its own and
// import that file here.
import calls { CallError }
import site
import ./layout { Layout, Porch }
import ./account_screen
import ./approvals_screen
import ./employee_form
import ./employee_screen
import ./employees_screen
import ./flag_screen
import ./import_screen
import ./people_screen
import ./queue_screen
import ./removals_screen
import ./reset_screens
import ./review_screen
import ./reviews_screen
import ./start_screen
import ./sign_in { SignInForm }

// An unsaved reason is about a colleague, so it shouldn't stay on a shared device.
const config = site.Config { erase_unsent_at_sign_out: true }

// This takes a screen's place if there's no such address, or if a query that the screen awaits is
// refused.
view ErrorPage(error: CallError) at else in Layout {
  // If a session has just ended, the layout is already offering a sign-in.
  if error.kind is :signed_out and not Server.session_ended {
    <Porch><SignInForm/></Porch>
  } else {
    <Porch>
      <h1>{error.message}</h1>
      <a href="/">"Go to the first page"</a>
    </Porch>
  }
}
