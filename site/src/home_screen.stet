// The first screen, which sends each person on to where they work.
import icons { Icon }
import router
import ../../src/account
import ./layout { Shell }

view HomeScreen() at "/" in Shell {
  live me = await Server.account.me()

  task move_on {
    restart on @me

    if @me.is_clerk {
      router.replace("/cases")
    } else if @me.store is not none {
      router.replace("/desk")
    }
  }

  if not @me.is_clerk and @me.store is none {
    <div class="empty">
      <Icon name={icons.store}/>
      <h1>"You're not in a store yet"</h1>
      <p>"Ask head office to put you in yours. This page will move on as soon as they have."</p>
    </div>
  }
}
