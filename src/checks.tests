const good = Answers { ground: :rock, noise: :quiet, sunlight: :open, recording: :clean }

test "good answers pass in any round" {
  expect judge(Answers { ..good, ground: each(Ground.rock, Ground.firm) }, each(1, 2, 3)) == :pass
}

test "a hopeless answer rejects the site at once" {
  expect judge(Answers { ground: :unstable }, 1) == :reject([:ground])
  expect judge(Answers { ground: :loose, noise: :everywhere }, 1) == :reject([:noise])
  expect judge(Answers { ..good, sunlight: :shaded }, 1) == :reject([:sunlight])
}

test "open questions come before remedies" {
  expect judge(Answers { ground: :loose, noise: :quiet }, 1) == :ask([:sunlight, :recording])
}

test "poor answers get two rounds of remedies" {
  poor = Answers { ground: :loose, noise: :nearby_source, sunlight: :partial, recording: :faulty }
  expect judge(poor, each(1, 2)) == :remedy([:ground, :noise, :sunlight, :recording])
  expect judge(Answers { ..good, recording: :faulty }, 3) == :reject([:recording])
}
