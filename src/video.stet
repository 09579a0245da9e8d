// A video, as a ranked list describes it.
import json { Json }

const max_name_bytes = 64
const max_list_videos = 2_000

// Names are compared byte for byte.
pub type Name = Text where 1 <= it.size <= max_name_bytes

pub data Episode { series: Name, number: Size }

pub data Video is Json { id: Name, creator: Name, topic: Name? = none, episode: Episode? = none }

// The best suggestion comes first.
pub type Ranking = List<Video> where it.size <= max_list_videos
