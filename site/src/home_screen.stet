// Sends each person to the screen where their work is.
import router
import ../../src/account
import ./layout { Shell }

view Home() at "/" in Shell {
  live me = await Server.account.me()

  task go_on {
    router.replace(if @me.role is :engineer { "/desk" } else { "/requests" })
  }
}
