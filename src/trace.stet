// Puts a step into words.
import ./network
import ./protocol { Message, Request }
import ./simulator { Action, Crash, Step }

// Returns the heading, and a line for each crash that comes before the first step.
pub fn opening(crashes: [Crash]) -> List<Text> {
  heading: List<Text> = ["STEP  TICK  CHANGE: EVENT"]
  heading + describe_crashes(crashes, indent: "STEP  TICK".size)
}

// Returns a line for the step, and one for each crash that follows it.
pub fn narrate(step: Step) -> List<Text> {
  var phrases: List<Text> = [describe(step.action)]
  if step.action is :send(_) and network.describe_fault(step.arrivals) is some(fault) {
    phrases.push(fault)
  }

  if step.effects.outcome is some(outcome) {
    verb = if step.node == :coordinator {
      "decides"
    } else if step.is_presumption() {
      "presumes"
    } else {
      "applies"
    }

    phrases.push("{verb} {outcome.name}")
  }

  for write in step.effects.writes {
    phrases.push(match write {
      :forced(record) => "forces [{record.name()}]"
      :lazy(record) => "buffers [{record.name()}]"
    })
  }

  position = "{"{step.number}".pad_start(4)}  {"{step.time}".pad_start(4)}"
  line: List<Text> = ["{position}  {step.change}: {step.node.name()} {phrases.join(", ")}"]
  line + describe_crashes(step.crashes, indent: position.size)
}

fn describe_crashes(crashes: [Crash], indent: Size) -> List<Text> {
  crashes.map(crash => {
    fate = if crash.outage == :for_good { "crashes for good" } else { "crashes" }
    "{" ".repeat(indent)}  *** {crash.node.name()} {fate} ***"
  })
}

fn describe(action: Action) -> Text {
  match action {
    :begin => "begins"
    :send(:request(to, request)) => "sends {request_word(request)} to {to}"
    :send(:reply(_, reply)) => "sends {reply.name}"
    :receive(message) => "receives {incoming(message)}"
    :miss(message) => "is down and misses {incoming(message)}"
    :time_out => "times out"
    :flush => "flushes its log and discards the records"
    :close_out => "closes it out to make room"
    :recover => "recovers from its log"
  }
}

fn incoming(message: Message) -> Text {
  match message {
    :request(_, request) => request_word(request)
    :reply(from, reply) => "{reply.name} from {from}"
  }
}

fn request_word(request: Request) -> Text {
  match request {
    :prepare => "prepare"
    :decision(outcome) => outcome.name
    :no_record => "no-record"
  }
}
