// A kiosk, its credential, and whether passengers can use it.
import json { Json }

// A credential is valid up to `expires_at`, and not at that moment.
pub data Credential is Json { serial: Text, issued_at: Moment, expires_at: Moment }

pub fn Credential.lifetime(self) -> Duration { @expires_at - @issued_at }

pub type Standing = holds(Credential) | lacks

pub data Kiosk {
  area: Text,
  airlines: Set<Text>,
  standing: Standing,
  is_out_of_order: Bool = false,  // for a fault that has nothing to do with its credential
}

pub type Status = in_use | expired | no_credential | out_of_order
pub Status is Json

pub fn Kiosk.status(self, now: Moment) -> Status {
  match @standing {
    _ if @is_out_of_order => :out_of_order
    :holds(credential) => if now < credential.expires_at { :in_use } else { :expired }
    :lacks => :no_credential
  }
}

// The credential that's installed, even if it has expired.
pub fn Kiosk.credential(self) -> Credential? {
  match @standing {
    :holds(credential) => credential
    :lacks => none
  }
}

pub fn Kiosk.credentials(self) -> List<Credential> {
  match @standing {
    :holds(credential) => [credential]
    :lacks => []
  }
}
