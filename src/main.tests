// These tests run the real main on a simulated machine.
import server/scenarios { CommandResult, run_command }

fn expect_reply(input: Str, reply: Str) {
  scenarios.run(main, autostart: false, () => {
    expect run_command("", input: input) == CommandResult { stdout: "{session.welcome}\n{reply}" }
  })
}

test "a draft is noted, and the end of the input sends it" with scenarios {
  expect_reply(
    "The door is locked. The thief has a key.\nThe dog barks.\n",
    """
        - The door is locked.
        - The key is with the thief.
        - Not taken: "The dog barks". I can't find a verb that I know.

          Dear Author,

          Thank you for your manuscript, which I read in the time it took the
          kettle to boil.

          I have found a door. I am afraid that he used it.

          1. He unlocked the door with the key.
          2. He opened the door.
          3. He walked out through the door.
          4. He shut the door.
          5. He locked the door from outside with the key.

          That leaves the room just as you describe it, and the reader asleep.

          Yours sincerely,
          M. Pruett, Editor

          P.S. You might try: "The key is on the floor."


      """,
  )
}

test "quitting sends nothing, and reads no further" with scenarios {
  expect_reply("There is a door\nquit\nsend\n", "  - The door is shut.\n")
}

test "the writer's control characters aren't echoed" with scenarios {
  expect_reply("a\u{1b}c\n", "  - Not taken: \"a\u{fffd}c\". I can't make out \"a\u{fffd}c\".\n")
}
