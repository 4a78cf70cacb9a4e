// What each job costs one sensor.
import ./battery { Energy }

pub data Costs {
  sense: Energy,  // staying alive for a round, and taking a reading
  whisper: Energy,
  whisper_per_item: Energy,
  listen: Energy,  // hearing one whisper
  upload: Energy,  // reaching the house from where this sensor is, and listening for its answer
  upload_per_reading: Energy,
}

pub fn Costs.to_whisper(self, items: Size) -> Energy { @whisper + @whisper_per_item * items }

pub fn Costs.to_upload(self, readings: Size) -> Energy { @upload + @upload_per_reading * readings }

// Returns the least that a collector needs for a round in which it uploads.
pub fn Costs.to_serve(self, readings: Size) -> Energy { @sense + @whisper + @to_upload(readings) }

// An offer of the job carries the backlog, and its sender listens for one answer.
pub fn Costs.to_offer(self, readings: Size) -> Energy { @to_whisper(readings) + @listen }

// At worst, every offer goes unanswered, and the backlog then goes to the house with the news.
pub fn Costs.to_hand_over(self, offers: Size, readings: Size) -> Energy {
  offers * @to_offer(readings) + @to_upload(readings)
}
