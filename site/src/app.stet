// The page. Each screen is a view with an address, and is only served if its file is imported here.
import calls { CallError }
import router
import site
import widgets/dialog
import ../../src/drafts
import ../../src/homes
import ../../src/people
import ../../src/roll
import ./account_screen
import ./home_screen
import ./join_screen { LetterGreeting }
import ./layout { Narrow }
import ./letters_screen
import ./method { Method }
import ./notice_screen
import ./password_screens
import ./people_screen
import ./sign_in { SignInForm }
import ./vote_screen

// Stet reads the page's settings from this. They're all the defaults.
const config = site.Config {}

// Rows move, so a tap can land on a button that wasn't aimed at. One tap therefore never lets
// anyone in, or takes anyone or anything off a list.
claim before Server.homes.let_in(_, _) { dialog.confirm returned true }
claim before Server.homes.show_out(_, _) { dialog.confirm returned true }
claim before Server.homes.withdraw_request(_) { dialog.confirm returned true }
claim before Server.people.withdraw(_) { dialog.confirm returned true }
claim before Server.roll.remove(_, _) { dialog.confirm returned true }
claim before Server.roll.reset(_, _) { dialog.confirm returned true }
claim before Server.drafts.remove_scheme(_, _) { dialog.confirm returned true }

// This takes a screen's place if there's no such address, or if a query that the screen awaits is
// refused.
view ErrorPage(error: CallError) at else in Narrow {
  // If a session has just ended, the layout is already offering a sign-in.
  if error.kind is :signed_out and not Server.session_ended {
    <div class="stack welcome">
      if router.segments() == ["join"] {
        <SignInForm>
          view greeting() { <LetterGreeting/> }
        </SignInForm>
      } else {
        <SignInForm/>
      }
      <Method/>
    </div>
  } else {
    <h1>{error.message}</h1>
    <a href="/">"Go to your votes"</a>
  }
}
