// How rows that earlier builds saved are read. Nothing else uses these types.
part of state

pub Task is store.Row {
  version = 2

  fn upgrade(take old: TaskV1) -> Task {
    starts: Starts = match old.starts {
      :unrecorded => if old.has_begun { :uncounted } else { :not_yet }
      :one(starter) => :once(starter)
      :several => :several
    }

    Task {
      certification: old.certification,
      prerequisites: old.prerequisites,
      description: old.description,
      minutes: old.minutes,
      progress: old.progress,
      starts,
    }
  }
}

// The first builds had only `has_begun`, so their tasks are `:unrecorded` whether or not they've
// begun.
type StartsV1 = unrecorded | one(Text) | several

data TaskV1 {
  certification: Name,
  prerequisites: List<Name>,
  description: Note,
  minutes: TaskMinutes? = none,
  progress: Progress = :open,
  has_begun: Bool = false,
  starts: StartsV1 = :unrecorded,
} where has_begun or (progress is :open | :claimed(_) and starts is :unrecorded)

pub TaskV1 is store.Row
