// The sample servers. Each shows one way in which memory can grow.
import ./simulator { Server }

pub table Sample | title: Str       | story: Str                       | limit: F64 {
  checkout       | "Checkout API"   | "A leak, a warm-up and a jump"   | 2048.0
  scheduler      | "Job scheduler"  | "A leak that ignores traffic"    | 1024.0
  search         | "Search service" | "A cache that looks like a leak" | 2048.0
  thumbnails     | "Thumbnailer"    | "One bad afternoon"              | 1536.0
  ledger         | "Ledger"         | "A sawtooth on a sawtooth"       | 3072.0
  gateway        | "Gateway"        | "Restarted too soon to tell"     | 1024.0
  storefront     | "Storefront"     | "One daily deploy begins a leak" | 2048.0
}

pub fn Sample.server(self) -> Server {
  match self {
    :checkout => Server {
      seed: 1,
      base: 430.0,
      tooth: 260.0,
      warm_up: 260.0,
      leak_per_million_requests: 34.0,
      jump: 170.0,
      jump_day: 14.4,
      restart_days: [3.6, 8.4],
    }
    :scheduler => Server {
      seed: 2,
      base: 240.0,
      tooth: 150.0,
      warm_up: 60.0,
      leak_per_day: 28.0,
      restart_days: [6.5],
    }
    :search => Server {
      seed: 3,
      base: 500.0,
      tooth: 380.0,
      warm_up: 820.0,
      warm_up_half_life: 0.7,
      restart_days: [8.5],
    }
    :thumbnails => Server { seed: 4, base: 520.0, tooth: 300.0, jump: 410.0, jump_day: 11.6 }
    :ledger => Server { seed: 5, base: 900.0, tooth: 520.0, survivors: 45.0, leak_per_day: 40.0 }
    :gateway => Server {
      seed: 6,
      base: 300.0,
      tooth: 220.0,
      leak_per_day: 90.0,
      restart_days: [5.2, 10.3, 15.3, 20.4],
    }
    :storefront => Server {
      seed: 7,
      base: 480.0,
      tooth: 160.0,
      days: 11,
      idle_share: 0.07,
      warm_up: 520.0,
      warm_up_half_life: 0.22,
      leak_per_day: 90.0,
      leak_from_day: 8.0,
      restart_days: List.filled_by(11, i => F64(i)),
      first_build: 404,
    }
  }
}
