// A run of keys, drawn as key caps.
import ../rules/keys { Key }
import ../rules/wording

pub view KeyRun(keys: [Key]) {
  <span class="key-run">
    for at, run in wording.runs(keys) key at {
      <span class="run">
        <kbd role="img" aria-label={run.key.label}>{run.key.symbol}</kbd>
        if run.times > 1 { "×{run.times}" }
        " "
      </span>
    }
  </span>
}
