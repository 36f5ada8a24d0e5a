// Whether the page is out of date. While it is, nothing may say whether a bid meets an offer.
import notices
import ../../src/account
import ../../src/board
import ../../src/freshness

pub live is_out_of_date = @is_trouble_reported or @is_behind

// A save that's waiting holds up every query.
live is_trouble_reported = Server.session_ended
  or notices.all.any(notice => notice.kind is :out_of_date | :saved_but_out_of_date | :waiting)

// Stet's notices can be dismissed, so the end of one doesn't mean that the page has caught up.
var is_behind = false

pub view ConnectionWatch() {
  task watch {
    restart on @is_trouble_reported

    if @is_trouble_reported {
      @is_behind = true

      // Stet gives up on a query that keeps failing on the server, as it may under load.
      while not Server.session_ended {
        await sleep(15s)
        Server.refresh()
      }

      return
    }

    // Stet doesn't repeat a dismissed notice if the line fails again soon, so this keeps asking.
    loop {
      await confirm_up_to_date() catch _ { @is_behind = true }
      await sleep(if @is_behind { 3s } else { 15s })
    }
  }
}

fn confirm_up_to_date() {
  if not @is_behind {
    _ = await Server.account.me()
    return
  }

  // A query goes first, since a mutation that got no answer would hold up the trader's own.
  _ = await Server.board.current()
  await Server.freshness.catch_up()
  @is_behind = false
}

pub view OutOfDateNotice() {
  if @is_out_of_date {
    <div class="alert danger out-of-date-notice" role="alert">
      "Out of date. Flags are hidden until the connection is back."
    </div>
  }
}
