// The options that all of a node's searches go by.

pub type Want = Int where 1 <= it <= 100_000

pub data SearchSettings { want: Want?, read_time: Duration?, timeout: Duration, pause: Duration }
