// Scenes with an account that an earlier release disabled.
import io
import server/members
import server/rules as callers
import server/saved_state
import server/scenarios
import ../main { run_main, scene_settings }
import ../state { database }

// Use this in place of `play`, for a scene that calls `disable_the_old_way`.
pub fn play_with_old_accounts(scene: fn()) {
  scenarios.run(main_or_disable, settings: scene_settings().map(it => it[..]), scene)
}

// Disables an account as earlier releases did, which left it in the campaigns that had finished.
pub fn disable_the_old_way(user_id: Str) {
  scenarios.kill()
  scenarios.write_file("to-disable", user_id)
  scenarios.start([])
}

fn main_or_disable() -> u8 {
  disable_if_asked() catch e { panic("couldn't disable the account: {e}") }
  run_main()
}

fn disable_if_asked() {
  if not io.exists("to-disable") { return }
  user_id = io.read_text("to-disable")
  with saved_state.Store = database.open(state.store_options) {
    database.change(callers.no_caller(), (_, tx) => {
      members.disable(edit tx, user_id, members.allowed_by_app(), database)
    })
  }
}
