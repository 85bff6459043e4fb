// The questions that a crew answers at a site, and the judgment of its answers.
import json { Json }

pub type Ground = rock | firm | loose | unstable
pub type Noise = quiet | nearby_source | everywhere
pub type Sunlight = open | partial | shaded
pub type Recording = clean | faulty

// A crew may leave questions for later, since there's no point in recording on a landslide.
pub data Answers is Json {
  ground: Ground? = none,
  noise: Noise? = none,
  sunlight: Sunlight? = none,
  recording: Recording? = none,
}

pub type Check = ground | noise | sunlight | recording

pub table question(check: Check) -> Str {
  :ground    => "What is the sensor standing on?"
  :noise     => "Do traffic, pumps, wind or water shake the ground?"
  :sunlight  => "How much of the day's sun reaches the panel?"
  :recording => "Does a stomp show on all three channels, with the clock locked?"
}

pub fn choices(check: Check) -> List<Text> {
  match check {
    :ground => Ground.all.map<Text>(choice => choice.name)
    :noise => Noise.all.map<Text>(choice => choice.name)
    :sunlight => Sunlight.all.map<Text>(choice => choice.name)
    :recording => Recording.all.map<Text>(choice => choice.name)
  }
}

pub table remedy(check: Check) -> Str {
  :ground    => "Dig down to firm ground, and bed the sensor on a paver."
  :noise     => "Move the sensor away from the source, and bury it deeper."
  :sunlight  => "Move or raise the panel until it's clear of the shade."
  :recording => "Level the sensor, reseat the cables and give the GPS antenna open sky."
}

// The time for one round of remedies, including answering the questions again.
pub const remedy_minutes = 30

// The first answers are round 1, and each round of remedies begins another.
pub const last_round = 3
pub type Round = Int where 1 <= it <= last_round

pub fn Answers.updated_by(self, later: Answers) -> Answers {
  // A good answer never hides a poor one that came after it, and none is made up.
  claim if result.all_pass() {
    (later.ground else @ground) is some(:rock | :firm)
      and (later.noise else @noise) is some(:quiet)
      and (later.sunlight else @sunlight) is some(:open)
      and (later.recording else @recording) is some(:clean)
  }

  Answers {
    ground: later.ground else @ground,
    noise: later.noise else @noise,
    sunlight: later.sunlight else @sunlight,
    recording: later.recording else @recording,
  }
}

type Grade = good | unanswered | fixable | hopeless

fn Answers.grade(self, check: Check) -> Grade {
  match check {
    :ground => match (@ground else return :unanswered) {
      :rock | :firm => :good
      :loose => :fixable
      :unstable => :hopeless
    }
    :noise => match (@noise else return :unanswered) {
      :quiet => :good
      :nearby_source => :fixable
      :everywhere => :hopeless
    }
    :sunlight => match (@sunlight else return :unanswered) {
      :open => :good
      :partial => :fixable
      :shaded => :hopeless
    }
    :recording => match (@recording else return :unanswered) {
      :clean => :good
      :faulty => :fixable
    }
  }
}

fn Answers.graded(self, grade: Grade) -> List<Check> {
  Check.all.filter(check => @grade(check) == grade)
}

pub fn Answers.unanswered(self) -> List<Check> { @graded(:unanswered) }

// What a station has to show before it counts. `judge` is proved against this, so doesn't call it.
pub fn Answers.all_pass(self) -> Bool {
  @ground is some(:rock | :firm)
    and @noise is some(:quiet)
    and @sunlight is some(:open)
    and @recording is some(:clean)
}

// Each list has the checks that led to the judgment.
pub type Judgment = pass | ask(List<Check>) | remedy(List<Check>) | reject(List<Check>)

// Remedies wait until every question is answered, so that no work is spent on a hopeless site.
pub fn judge(answers: Answers, round: Round) -> Judgment {
  claim (result is :pass) == answers.all_pass()
  claim if result is :remedy(_) { round < last_round }

  hopeless = answers.graded(:hopeless)
  if not hopeless.is_empty() { return :reject(hopeless) }

  unanswered = answers.unanswered()
  if not unanswered.is_empty() { return :ask(unanswered) }

  fixable = answers.graded(:fixable)
  if fixable.is_empty() { return :pass }
  if round < last_round { :remedy(fixable) } else { :reject(fixable) }
}
