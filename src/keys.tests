// The first week begins after 7 columns.
fn verdict_on(text: Str) -> Verdict { judge(Line { index: 0, text }, 7) }

test verdict_on {
  "Key"               => :key
  "**Legend:**"       => :key
  "## Key ##"         => :key
  "The key: ### land" => :key
  "Key    : ### land" => :key
  "Key    :::"        => :key
  "Key: piles  ~~~"   => :key_or_task
  "Key    |"          => :key_once_redrawn
  "Key    ░░░"        => :key_once_redrawn
  "## Key    ###"     => :key_once_redrawn
  "Key    ###"        => :not_a_key
  "Key    :::###"     => :not_a_key
  "## Key ~~~"        => :not_a_key
  "Keys:  ### land"   => :not_a_key
}
