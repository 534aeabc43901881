// What the list says of a meerkat whom the sentries may fail to warn.
import ./cell { Cell }
import ./ground { Ground }
import ./meerkat { Meerkat }
import ./shading { shade_at }

pub type Warning = unguarded

pub fn warning_for(meerkat: Meerkat, ground: Ground, posts: [Cell]) -> Warning? {
  if meerkat.state is :out and shade_at(ground, posts, meerkat.at) is not :guarded {
    return :unguarded
  }

  none
}
