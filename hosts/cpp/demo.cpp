// A tiny stand-in for a server. It replays one game between White, who lives next door, and Black,
// who is 320 ms away, and prints what the arbiter decides.
#include <cstdio>
#include <optional>
#include <string>
#include <vector>

#include "arbiter.hpp"

using namespace arbiter;

namespace {

constexpr Settings settings{
    .initial_ms = 15'000,
    .increment_ms = 0,
    .lag_allowance_ms = 2000,
    .lag_refill_ms = 400,
    .lag_jitter_ms = 200,
    .offer_lifetime_ms = 3000,
    .reconnect_ms = 10'000,
};

const char *refusal_text(arbiter_Refusal refusal) {
  switch (refusal) {
    case arbiter_Refusal_game_over: return "the game is over";
    case arbiter_Refusal_wrong_turn: return "wrong turn";
    case arbiter_Refusal_no_such_offer: return "no such offer";
    case arbiter_Refusal_paused: return "the game is paused";
    default: return "see arbiter_Refusal in arbiter.h";
  }
}

// A real server has a board, a timer and two sockets where this has a list of moves and a printout.
class Table {
 public:
  std::optional<Game> game{std::in_place, settings, 0};

  // Call this before each message. It fires the timer if that's due by then.
  Millis at(Millis now) {
    while (timer_.is_some && timer_.value <= now) {
      now_ = timer_.value;
      handle("(timer)", game->tick(now_));
    }
    return now_ = now;
  }

  // Every update goes through here. `move` is the move to play if the arbiter says that it counts.
  void handle(const std::string &event, const Update &update, const std::string &move = "") {
    if (update.effect.kind == arbiter_Effect_moved) board_.push_back(move);
    if (update.effect.kind == arbiter_Effect_took_back) {
      board_.resize(board_.size() - update.effect.took_back);
    }

    // A real server stores this durably, with its board and its queued moves, before it goes on.
    stored_ = game->save();

    print(event, update);
    if (update.just_ended) record(update.status.outcome.value);
    follow(update.status);
  }

  void move(Millis now, Side player, Turn turn, const std::string &move, Millis thinking_ms) {
    handle(name(player) + " plays " + move,
           game->move(at(now), player, turn, arbiter_Verdict_legal, thinking_ms), move);
  }

  void queue(Millis now, Side player, Turn turn, const std::string &move) {
    codes_.push_back(move);
    handle(name(player) + " queues " + move,
           game->queue_move(at(now), player, turn, std::ssize(codes_) - 1));
  }

  // Loses the game, as a crash would, and restores the newest save at `now` on a new clock.
  void restart(Millis now, Millis wait_ms) {
    game.emplace(stored_, now_ = now, wait_ms);
    std::puts("The server restarts, with a new clock.");
    follow(game->status());
  }

 private:
  static std::string name(Side player) { return player == white ? "White" : "Black"; }

  // Sets the timer, and judges any queued move whose turn has come.
  void follow(const Status &status) {
    timer_ = status.wake_at;

    if (status.try_move.is_some) {
      const std::string &queued = codes_[status.try_move.value];
      handle("(queued " + queued + " is legal)", game->judge_queued(arbiter_Verdict_legal), queued);
    }
  }

  void print(const std::string &event, const Update &update) const {
    const arbiter_Effect &effect = update.effect;
    std::printf("%6.3f  %6.3f  %6.3f  %s", now_ / 1e3, update.status.players.white.clock_ms / 1e3,
                update.status.players.black.clock_ms / 1e3, event.c_str());

    if (effect.kind == arbiter_Effect_moved) {
      std::printf(": charged %.3f, credited %.3f", effect.moved.charged_ms / 1e3,
                  effect.moved.credit_ms / 1e3);
    } else if (effect.kind == arbiter_Effect_took_back) {
      std::printf(": %d moves undone", static_cast<int>(effect.took_back));
    } else if (effect.kind == arbiter_Effect_refused) {
      std::printf(": refused, %s", refusal_text(effect.refused));
    }
    std::puts(update.status.is_paused ? " [paused]" : "");
  }

  void record(arbiter_Outcome outcome) const {
    const char *score = outcome.score == arbiter_Score_white_wins   ? "1-0"
                        : outcome.score == arbiter_Score_black_wins ? "0-1"
                        : outcome.score == arbiter_Score_draw       ? "1/2-1/2"
                                                                    : "*";
    std::printf("Result:");
    for (const std::string &move : board_) std::printf(" %s", move.c_str());
    std::printf(" %s%s\n", score, outcome.ending == arbiter_Ending_timeout ? " on time" : "");
  }

  Millis now_ = 0;
  arbiter_IntOrNone timer_ = game->status().wake_at;
  Save stored_ = game->save();
  std::vector<std::string> board_;
  // The queued moves. A move's code is its position here.
  std::vector<std::string> codes_;
};

}  // namespace

int main() {
  Table table;
  std::optional<Game> &game = table.game;
  std::puts("  Time   White   Black");

  table.handle("White's ping is 20 ms", game->ping(table.at(20), white, 20));
  table.handle("Black's ping is 320 ms", game->ping(table.at(320), black, 320));

  // Each thinks for a second, and each pays a second. A Turn is {ply, takebacks}.
  table.move(1020, white, {0, 0}, "e4", 1000);
  table.move(2340, black, {1, 0}, "e5", 1000);

  // Black's queued move crosses White's move.
  table.move(3000, white, {2, 0}, "Qh5", 640);
  table.queue(3100, black, {3, 0}, "Nf6");

  // Black's request crosses White's reply, and Black's next move crosses the takeback.
  table.move(3500, white, {4, 0}, "Qxe5+", 380);
  table.handle("Black asks for Nf6 back", game->offer_takeback(table.at(3600), black, {3, 0}));
  const auto takeback = game->status().players.black.offers.takeback.value.id;
  table.handle("White accepts", game->accept(table.at(4500), white, takeback));
  table.move(4550, black, {5, 0}, "Be7", 730);

  // White accepts a draw too late.
  table.handle("Black offers a draw", game->offer_draw(table.at(5000), black, {3, 1}));
  const auto draw = game->status().players.black.offers.draw.value.id;
  table.handle("White accepts", game->accept(table.at(8010), white, draw));

  table.handle("Black drops", game->disconnect(table.at(9000), black));
  table.handle("Black is back", game->reconnect(table.at(12'000), black));

  // Black moves with 50 ms left. The clock shows 0 before the move arrives, but it counts.
  table.handle("(a look at the clocks)", game->tick(table.at(18'600)));
  table.move(18'770, black, {3, 1}, "Nc6", 13'950);

  // The server is upgraded while White thinks. The clocks stand still until both players are back.
  table.handle("(a last tick before an upgrade)", game->tick(table.at(20'000)));
  table.restart(0, 120'000);
  table.handle("White is back", game->reconnect(table.at(2000), white));
  table.move(3000, white, {4, 1}, "Bc4", 1210);
  table.handle("Black is back", game->reconnect(table.at(25'000), black));

  // White presses the "give 15 seconds" button.
  table.handle("White gives Black 15 seconds", game->give_time(table.at(26'000), white, 15'000));

  // White never moves again.
  table.handle("White resigns", game->resign(table.at(40'000), white));
}
