// Who takes part in an interview.

pub type InterviewId = u64

pub table Role | code: u8 {
  historian    | 0
  elder        | 1
}

pub fn Role.other(self) -> Role {
  match self {
    :historian => :elder
    :elder => :historian
  }
}

// One speaker's place in one interview. Each seat has its own key.
pub data Seat { interview: InterviewId, role: Role }

pub fn both(interview: InterviewId) -> List<Seat> { Role.all.map(role => Seat { interview, role }) }

// A device picks this at random when it numbers its first frame. It tells a device that has started
// again from frame 0 from one that is carrying on.
pub type RecordingId = u32

pub data Device { seat: Seat, recording: RecordingId }

// The name of an interview in invitations, folders and the log.
pub fn interview_name(interview: InterviewId) -> Text { interview.hex(16) }
