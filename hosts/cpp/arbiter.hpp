// A C++20 owner for one game. It has no rules of its own. The generated arbiter.h documents each
// type, field and case.
#pragma once

#include <cstdint>
#include <memory>
#include <optional>
#include <span>
#include <stdexcept>
#include <vector>

// Without this the library's types are hidden, and g++ warns about each class that holds one.
#ifndef STET_HIDES_NOTHING
#define STET_HIDES_NOTHING
#endif
#include "arbiter.h"

namespace arbiter {

using Millis = std::int64_t;
using Save = std::vector<std::uint8_t>;
using Settings = arbiter_Settings;
using Side = arbiter_Side;
using Status = arbiter_Status;
using Turn = arbiter_Turn;
using Update = arbiter_Update;
using Verdict = arbiter_Verdict;

inline constexpr Side white = arbiter_Side_white;
inline constexpr Side black = arbiter_Side_black;

struct BadBytes : std::runtime_error {
  BadBytes() : std::runtime_error("the save is damaged, or in an unknown format") {}
};

// Calls on one Game must not overlap. Under a lock, read `now` after taking it, so that times don't
// go backwards. A Game can't be copied, since each copy could announce a result.
class Game {
 public:
  // Starts White's clock. Throws std::invalid_argument if a setting or `now` is out of range.
  Game(const Settings &settings, Millis now) {
    const arbiter_GameOrNone made = arbiter_Game_new(&settings, now);
    if (!made.is_some) throw std::invalid_argument("a setting or the start time is out of range");
    game_ = made.value;
  }

  // Restores a save, at `now` on this server's clock. Unless the game had finished, it's paused,
  // and both players have `wait_ms` to come back. Throws std::invalid_argument if `now` or
  // `wait_ms` is out of range, and otherwise BadBytes if the save can't be used.
  Game(std::span<const std::uint8_t> save, Millis now, Millis wait_ms) {
    const auto made = arbiter_Game_restore({save.data(), save.size()}, now, wait_ms);
    if (made.kind == arbiter_GameOrRestoreError_failed) {
      if (made.failed == arbiter_RestoreError_bad_bytes) throw BadBytes();
      throw std::invalid_argument("the time or the wait is out of range");
    }
    game_ = made.ok;
  }

  Game(const Game &) = delete;
  Game &operator=(const Game &) = delete;
  ~Game() { arbiter_drop_Game(&game_); }

  Status status() const { return arbiter_Game_status(&game_); }

  // Store this after an update, and before telling anyone of it.
  [[nodiscard]] Save save() const {
    arbiter_U8List bytes = arbiter_Game_save(&game_);
    // This frees the library's bytes even if copying them throws.
    const std::unique_ptr<arbiter_U8List, void (*)(arbiter_U8List *)> owner(&bytes,
                                                                            arbiter_drop_U8List);
    return Save(bytes.data, bytes.data + bytes.size);
  }

  [[nodiscard]] Update tick(Millis now) { return arbiter_Game_tick(&game_, now); }

  [[nodiscard]] Update move(Millis now, Side player, Turn turn, Verdict verdict,
                            std::optional<Millis> thinking_ms) {
    const arbiter_IntOrNone thinking{thinking_ms.has_value(), thinking_ms.value_or(0)};
    const arbiter_Move move{.turn = turn, .verdict = verdict, .thinking_ms = thinking};
    return report(now, player, {.kind = arbiter_Action_move, .move = move});
  }

  [[nodiscard]] Update queue_move(Millis now, Side player, Turn turn, std::int64_t code) {
    return report(now, player, {.kind = arbiter_Action_queue_move, .queue_move = {turn, code}});
  }

  [[nodiscard]] Update cancel_queued(Millis now, Side player) {
    return report(now, player, bare(arbiter_Action_cancel_queued));
  }

  // Call this straight after any update whose status has a `try_move`.
  [[nodiscard]] Update judge_queued(Verdict verdict) {
    return arbiter_Game_judge_queued(&game_, verdict);
  }

  [[nodiscard]] Update ping(Millis now, Side player, Millis round_trip_ms) {
    return report(now, player, {.kind = arbiter_Action_ping, .ping = round_trip_ms});
  }

  [[nodiscard]] Update offer_draw(Millis now, Side player, Turn turn) {
    return report(now, player, {.kind = arbiter_Action_offer_draw, .offer_draw = turn});
  }

  [[nodiscard]] Update offer_takeback(Millis now, Side player, Turn turn) {
    return report(now, player, {.kind = arbiter_Action_offer_takeback, .offer_takeback = turn});
  }

  [[nodiscard]] Update accept(Millis now, Side player, std::int64_t offer_id) {
    return report(now, player, {.kind = arbiter_Action_accept, .accept = offer_id});
  }

  [[nodiscard]] Update decline(Millis now, Side player, std::int64_t offer_id) {
    return report(now, player, {.kind = arbiter_Action_decline, .decline = offer_id});
  }

  // Call this only for a player's last connection, and after its last message.
  [[nodiscard]] Update disconnect(Millis now, Side player) {
    return report(now, player, bare(arbiter_Action_disconnect));
  }

  [[nodiscard]] Update reconnect(Millis now, Side player) {
    return report(now, player, bare(arbiter_Action_reconnect));
  }

  [[nodiscard]] Update resign(Millis now, Side player) {
    return report(now, player, bare(arbiter_Action_resign));
  }

  [[nodiscard]] Update claim_draw(Millis now, Side player) {
    return report(now, player, bare(arbiter_Action_claim_draw));
  }

  // `giver` adds `amount_ms` to the opponent's clock.
  [[nodiscard]] Update give_time(Millis now, Side giver, Millis amount_ms) {
    return report(now, giver, {.kind = arbiter_Action_give_time, .give_time = amount_ms});
  }

 private:
  // Makes an action of a kind that holds nothing.
  static arbiter_Action bare(std::uint8_t kind) {
    arbiter_Action action{};
    action.kind = kind;
    return action;
  }

  Update report(Millis now, Side player, const arbiter_Action &action) {
    return arbiter_Game_report(&game_, now, player, &action);
  }

  arbiter_Game game_;
};

}  // namespace arbiter
