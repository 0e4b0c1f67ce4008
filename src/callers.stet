// Who may call the service. Farmers don't call it themselves: a USSD or voice gateway does so for
// them, and vouches for the number that each call comes from.
import error
import server/auth
import server/config
import server/http { SignedIn }
import server/verbs { NoDatabase }

// No kind includes another. In particular, staff can't use a gateway's routes to read records.
type Kind = gateway | agent | office

pub type Tokens { gateways: config.Tokens, agents: config.Tokens, office: config.Tokens }

pub fn Tokens.from_settings() -> Tokens {
  gateways = config.tokens_from_env("GATEWAY_TOKENS")
  agents = config.tokens_from_env("AGENT_TOKENS")
  office = config.tokens_from_env("OFFICE_TOKENS")
  if agents.overlaps(gateways) {
    fail config.invalid("AGENT_TOKENS", "it shares a token with another list")
  }

  if office.overlaps(gateways) or office.overlaps(agents) {
    fail config.invalid("OFFICE_TOKENS", "it shares a token with another list")
  }

  Tokens { gateways, agents, office }
}

fn Tokens.of_kind(self, kind: Kind) -> read config.Tokens {
  match kind {
    :gateway => @gateways
    :agent => @agents
    :office => @office
  }
}

// A caller's id has their kind in it, as in "agent:amina", since two lists may share a name.
pub fn Tokens.identify(self, request: http.SignInRequest) -> auth.SignIn<Text> {
  for kind in Kind.all {
    if auth.verify_token(request.bearer(), @of_kind(kind)) is some(verified) {
      return auth.by_proof_lookup(verified, holder => :found("{kind}:{holder.id}", Int(kind)))
    }
  }

  :unknown
}

fn check_kind(caller: SignedIn<Text>, allowed: [Kind]) {
  if not allowed.any(kind => Int(kind) == caller.role) { fail error.forbidden() }
}

pub check Gateway { pub caller: SignedIn<Text> }

pub Gateway is verbs.Caller<Text> {
  checks = ["gateway"]
  fn admit(take by: SignedIn<Text>, _given: (), edit _tx: NoDatabase) -> Gateway {
    check_kind(by, [:gateway])
    Gateway { caller: by }
  }
}

pub check Agent { pub caller: SignedIn<Text> }

pub Agent is verbs.Caller<Text> {
  checks = ["agent"]
  fn admit(take by: SignedIn<Text>, _given: (), edit _tx: NoDatabase) -> Agent {
    check_kind(by, [:agent])
    Agent { caller: by }
  }
}

pub check Office { pub caller: SignedIn<Text> }

pub Office is verbs.Caller<Text> {
  checks = ["office"]
  fn admit(take by: SignedIn<Text>, _given: (), edit _tx: NoDatabase) -> Office {
    check_kind(by, [:office])
    Office { caller: by }
  }
}

// An agent, or someone in the office.
pub check Staff { pub caller: SignedIn<Text> }

pub Staff is verbs.Caller<Text> {
  checks = ["staff"]
  fn admit(take by: SignedIn<Text>, _given: (), edit _tx: NoDatabase) -> Staff {
    check_kind(by, [:agent, :office])
    Staff { caller: by }
  }
}
