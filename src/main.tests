// These tests run the real main on a simulated machine.
import server/scenarios { CommandResult, run_command }

fn expect_reply(input: Str, reply: Str) {
  scenarios.run(main, autostart: false, () => {
    expect run_command("", input: input) == CommandResult { stdout: "{session.welcome}\n{reply}" }
  })
}

test "a draft is noted, and the end of the input sends it" with scenarios {
  expect_reply(
    "The door is locked. The thief has a key.\nThe dog barks.\n",
    """
        - The door is locked.
        - The key is with the thief.
        - Not taken: "The dog barks". I can't find a verb that I know.

          Dear Author,

          Thank you for your manuscript, which I read in the time it took the
          kettle to boil.

          I have found a door. I am afraid that he used it.

          1. He unlocked the door with the key.
          2. He opened the door.
          3. He walked out through the door.
          4. He shut the door.
          5. He locked the door from outside with the key.

          That leaves the room just as you describe it, and the reader asleep.

          Yours sincerely,
          M. Pruett, Editor

          P.S. You might try: "The key is on the floor."


      """,
  )
}

test "each draft gets the next letter, and a P.S. that's agreed to stops its method"
    with scenarios {
  expect_reply(
    "The door is bolted. The thief has a magnet.\nsend\nThere is a chair.\nsend\nagree\nsend\nquit\n",
    """
        - The door is bolted.
        - The magnet is with the thief.

          Dear Author,

          Thank you for your manuscript, which I read in the time it took the
          kettle to boil.

          A magnet. I had three magnets last week, and one of those was from a
          bishop.

          1. He drew back the bolt.
          2. He opened the door.
          3. He walked out through the door.
          4. He shut the door.
          5. He drew the magnet across the door, and the bolt followed it home.

          That leaves the room just as you describe it, and the reader asleep.

          Yours sincerely,
          M. Pruett, Editor

          P.S. You might try: "The bolt of the door is brass."

        - The chair is in the room.

          Dear Author,

          Thank you for the revision. I had hardly put down the last one.

          I admire what you have done with the room. So did the thief, on his way
          out by exactly the same method as before.

          1. He drew back the bolt.
          2. He opened the door.
          3. He walked out through the door.
          4. He shut the door.
          5. He drew the magnet across the door, and the bolt followed it home.

          That leaves the room just as you describe it, and the reader asleep.

          Yours patiently,
          M. Pruett, Editor

          P.S. You might try: "The bolt of the door is brass."

        - The door is bolted. The bolt is brass.

          Dear Author,

          Your third draft has arrived. So has the rain.

          I have not found a way to get him out and leave the room as you describe
          it. Getting him out is easy. Where I stick is in leaving the door
          bolted.

          Don't preen. I know only so many tricks, and there may well be a way
          that I missed. But I can't print a last chapter that I haven't found.

          Yours, with a slight headache,
          M. Pruett, Editor

          P.S. Give him something to work with. If you must, ask me for a "hint",
          or for a "rewrite".


      """,
  )
}

test "furniture gets him up to a skylight" with scenarios {
  expect_reply(
    "There is a skylight. There is a chair.\n",
    """
        - The skylight is shut and high up.
        - The chair is in the room.

          Dear Author,

          Thank you for your manuscript, which I read in the time it took the
          kettle to boil.

          It is a long way up, I grant you. That is what furniture is for.

          1. He stood the chair by the skylight.
          2. He climbed onto the chair.
          3. He opened the skylight.
          4. He climbed out through the skylight.
          5. He shut the skylight.

          That leaves the room just as you describe it, and the reader asleep.

          Yours sincerely,
          M. Pruett, Editor

          P.S. You might try: "The chair is rickety."


      """,
  )
}

test "quitting sends nothing, and reads no further" with scenarios {
  expect_reply("There is a door\nquit\nsend\n", "  - The door is shut.\n")
}

test "the writer's control characters aren't echoed" with scenarios {
  expect_reply("a\u{1b}c\n", "  - Not taken: \"a\u{fffd}c\". I can't make out \"a\u{fffd}c\".\n")
}
