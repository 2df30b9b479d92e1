// Runs README.md's dispatcher with other scripts, since people will copy it.
import ./stories { simulated, story }

const dispatch: [u8] = embed "../examples/dispatch.bots"

fn with_script(script: Str) -> Text { "{dispatch.utf8_lossy().cut_text("\nask boss").0}\n{script}" }

test "a repeated order isn't achieved by the first one's delivery, so it can be canceled" {
  program = with_script(
    "ask boss order(bolts); at 20 ask boss order(bolts); at 23 cancel boss order(bolts)"
  )
  told = story(program)
  expect told.contains("23 boss/2 drops order(bolts)") and told.count("achieves order") == 1
  expect simulated(program).warehouse.stock[("dock", "bolts")] == 1
}
