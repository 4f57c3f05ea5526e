// Tests the built library through arbiter.hpp. The rules have their own tests, so these check that
// each call and each kind of answer crosses between the languages.
#include <atomic>
#include <cstdio>
#include <cstdlib>
#include <deque>
#include <mutex>
#include <thread>
#include <type_traits>
#include <vector>

#include "arbiter.hpp"

using namespace arbiter;

#define CHECK(condition)                                                  \
  do {                                                                    \
    if (!(condition)) {                                                   \
      std::fprintf(stderr, "line %d: failed: %s\n", __LINE__, #condition); \
      std::exit(1);                                                       \
    }                                                                     \
  } while (false)

namespace {

// Two owners of one game would free it twice, and could each announce a result.
static_assert(!std::is_copy_constructible_v<Game> && !std::is_copy_assignable_v<Game>);

// How many blocks the library has allocated, and not yet freed.
std::atomic<std::int64_t> live_blocks = 0;

void *counted(void *block) {
  live_blocks += block != nullptr;
  return block;
}

constexpr arbiter_Allocator counting_allocator{
    .allocate = [](size_t size) { return counted(std::malloc(size)); },
    .allocate_zeros = [](size_t size) { return counted(std::calloc(1, size)); },
    .resize = [](void *block, size_t size) {
      return block ? std::realloc(block, size) : counted(std::malloc(size));
    },
    .release = [](void *block) {
      live_blocks -= block != nullptr;
      std::free(block);
    },
};

constexpr Settings bullet{
    .initial_ms = 60'000,
    .increment_ms = 1000,
    .lag_allowance_ms = 2000,
    .lag_refill_ms = 300,
    .lag_jitter_ms = 100,
    .offer_lifetime_ms = 10'000,
    .reconnect_ms = 20'000,
};

Update play(Game &game, Millis now, std::optional<Millis> thinking_ms = std::nullopt) {
  const Status status = game.status();
  return game.move(now, status.to_move, status.turn, arbiter_Verdict_legal, thinking_ms);
}

bool is_refused(const Update &update, arbiter_Refusal refusal) {
  return update.effect.kind == arbiter_Effect_refused && update.effect.refused == refusal;
}

bool ended(const Update &update, arbiter_Score score, arbiter_Ending ending) {
  const arbiter_OutcomeOrNone &outcome = update.status.outcome;
  return update.just_ended && outcome.is_some && outcome.value.score == score &&
         outcome.value.ending == ending;
}

Side opponent_of(Side player) { return player == white ? black : white; }

arbiter_Score win_for(Side player) {
  return player == white ? arbiter_Score_white_wins : arbiter_Score_black_wins;
}

arbiter_PlayerStatus part_of(const Status &status, Side player) {
  return player == white ? status.players.white : status.players.black;
}

// Plays on until `player` is to move, and returns that turn. Neither of its numbers is 0, so a call
// that lost one would be refused.
Turn reach_turn_of(Game &game, Side player) {
  for (int ply = 0; ply < 3; ply++) play(game, 0);
  const Status asked = game.offer_takeback(0, white, {2, 0}).status;
  Status status = game.accept(0, black, asked.players.white.offers.takeback.value.id).status;
  if (status.to_move != player) status = play(game, 0).status;
  CHECK(status.to_move == player && status.turn.takebacks == 1);
  return status.turn;
}

void a_clock_runs_out() {
  Game game(bullet, 1000);
  const Update moved = play(game, 3500);
  CHECK(moved.effect.kind == arbiter_Effect_moved && moved.effect.moved.charged_ms == 2500);
  CHECK(moved.status.players.white.clock_ms == 58'500);
  CHECK(ended(game.tick(moved.status.wake_at.value), arbiter_Score_white_wins,
              arbiter_Ending_timeout));
  CHECK(is_refused(game.resign(99'000, white), arbiter_Refusal_game_over));
}

void lag_is_credited() {
  Game game(bullet, 0);
  CHECK(game.ping(0, white, 250).effect.kind == arbiter_Effect_noted);
  const Update moved = play(game, 1000, 0);
  CHECK(moved.effect.moved.credit_ms == 350 && moved.effect.moved.charged_ms == 650);
  CHECK(moved.status.players.white.allowance_ms == 1950);
}

void a_queued_move_is_tried() {
  Game game(bullet, 0);
  Turn next = game.status().turn;
  next.ply += 1;
  CHECK(is_refused(game.cancel_queued(0, black), arbiter_Refusal_nothing_queued));
  CHECK(!game.queue_move(10, black, next, 42).status.try_move.is_some);

  const arbiter_IntOrNone due = play(game, 900).status.try_move;
  CHECK(due.is_some && due.value == 42);
  CHECK(game.judge_queued(arbiter_Verdict_legal).status.players.black.clock_ms == 61'000);
}

void a_draw_is_agreed() {
  Game game(bullet, 0);
  const Turn turn = game.status().turn;
  const auto first = game.offer_draw(10, white, turn).status.players.white.offers.draw.value;
  CHECK(first.expires_at == 10'010);
  CHECK(!game.decline(20, black, first.id).status.players.white.offers.draw.is_some);

  const auto next = game.offer_draw(30, white, turn).status.players.white.offers.draw.value;
  CHECK(is_refused(game.accept(40, black, first.id), arbiter_Refusal_no_such_offer));
  CHECK(ended(game.accept(50, black, next.id), arbiter_Score_draw, arbiter_Ending_agreement));
}

void a_move_is_taken_back() {
  Game game(bullet, 0);
  const Turn first = game.status().turn;
  play(game, 1234);
  play(game, 5678);

  const Status asked = game.offer_takeback(6000, white, first).status;
  const Update undone = game.accept(7000, black, asked.players.white.offers.takeback.value.id);
  CHECK(undone.effect.kind == arbiter_Effect_took_back && undone.effect.took_back == 2);
  CHECK(undone.status.turn.ply == 0 && undone.status.turn.takebacks == 1);
  CHECK(undone.status.players.white.clock_ms == 60'000);
  CHECK(undone.status.players.black.clock_ms == 60'000);
}

void a_game_is_abandoned() {
  Game game(bullet, 0);
  CHECK(game.disconnect(100, black).status.players.black.due_back_at.value == 20'100);
  CHECK(!game.reconnect(200, black).status.players.black.due_back_at.is_some);
  CHECK(game.disconnect(300, black).status.wake_at.value == 20'300);
  CHECK(ended(game.tick(20'300), arbiter_Score_white_wins, arbiter_Ending_abandonment));
}

void a_player_ends_the_game() {
  CHECK(ended(Game(bullet, 0).resign(1, white), arbiter_Score_black_wins,
              arbiter_Ending_resignation));
  CHECK(ended(Game(bullet, 0).claim_draw(1, white), arbiter_Score_draw,
              arbiter_Ending_drawn_by_rule));
}

void a_verdict_is_passed_on(Side player) {
  Game direct(bullet, 0), queued(bullet, 0);
  const Turn turn = reach_turn_of(direct, player);
  CHECK(is_refused(direct.move(1, player, turn, arbiter_Verdict_illegal, 0),
                   arbiter_Refusal_illegal_move));
  CHECK(ended(direct.move(2, player, turn, arbiter_Verdict_checkmate, 0), win_for(player),
              arbiter_Ending_checkmate));

  reach_turn_of(queued, player);
  CHECK(queued.queue_move(1, player, turn, INT64_MAX).status.try_move.value == INT64_MAX);
  CHECK(is_refused(queued.judge_queued(arbiter_Verdict_illegal), arbiter_Refusal_illegal_move));
  CHECK(queued.queue_move(2, player, turn, INT64_MIN).status.try_move.value == INT64_MIN);
  CHECK(ended(queued.judge_queued(arbiter_Verdict_checkmate), win_for(player),
              arbiter_Ending_checkmate));
}

void a_report_is_made_for_its_own_player(Side player) {
  Game game(bullet, 0);
  const Side opponent = opponent_of(player);
  const Turn turn = reach_turn_of(game, opponent);

  const Turn next{turn.ply + 1, turn.takebacks};
  CHECK(game.queue_move(1, player, next, 7).effect.kind == arbiter_Effect_noted);
  CHECK(game.cancel_queued(2, player).effect.kind == arbiter_Effect_noted);

  const auto offer = part_of(game.offer_draw(3, player, turn).status, player).offers.draw;
  CHECK(offer.is_some);
  CHECK(!part_of(game.decline(4, opponent, offer.value.id).status, player).offers.draw.is_some);

  CHECK(part_of(game.disconnect(5, player).status, player).due_back_at.is_some);
  CHECK(!part_of(game.reconnect(6, player).status, player).due_back_at.is_some);
  CHECK(ended(game.resign(7, player), win_for(opponent), arbiter_Ending_resignation));
}

void a_gift_goes_to_the_opponent(Side giver) {
  Game game(bullet, 0);
  const Update update = game.give_time(1000, giver, 15'000);
  CHECK(update.effect.kind == arbiter_Effect_noted);
  CHECK(update.status.players.white.clock_ms == (giver == black ? 74'000 : 59'000));
  CHECK(update.status.players.black.clock_ms == (giver == white ? 75'000 : 60'000));
}

void wild_numbers_do_not_abort_the_server() {
  for (const std::int64_t wild : {INT64_MIN, std::int64_t{-1}, INT64_MAX}) {
    Game game(bullet, 0);
    CHECK(is_refused(game.tick(wild), arbiter_Refusal_out_of_range));

    Turn turn = game.status().turn;
    turn.ply = wild;
    CHECK(is_refused(game.move(0, white, turn, arbiter_Verdict_legal, 0),
                     arbiter_Refusal_wrong_turn));
    CHECK(is_refused(game.ping(0, white, wild), arbiter_Refusal_out_of_range));
    CHECK(is_refused(game.give_time(0, white, wild), arbiter_Refusal_out_of_range));
    CHECK(is_refused(game.accept(0, white, wild), arbiter_Refusal_no_such_offer));
    CHECK(play(game, 700, wild).effect.moved.charged_ms == 700);

    Settings settings = bullet;
    settings.initial_ms = wild;
    bool threw = false;
    try {
      Game never(settings, 0);
    } catch (const std::invalid_argument &) {
      threw = true;
    }
    CHECK(threw);
  }
}

void a_game_is_saved_and_restored() {
  Game before(bullet, 1000);
  play(before, 3500);
  CHECK(!before.tick(4000).status.is_paused);

  Game after(before.save(), 7, 5000);
  CHECK(after.status().is_paused && after.status().wake_at.value == 5007);
  CHECK(after.save() == before.save());
  CHECK(is_refused(play(after, 10), arbiter_Refusal_paused));
  CHECK(after.reconnect(20, white).status.is_paused);

  const Status resumed = after.reconnect(30, black).status;
  CHECK(!resumed.is_paused);
  CHECK(resumed.players.white.clock_ms == 58'500 && resumed.players.black.clock_ms == 59'500);
}

template <class Error>
bool restore_throws(const Save &save, Millis now, Millis wait_ms) {
  try {
    Game never(save, now, wait_ms);
  } catch (const Error &) {
    return true;
  }
  return false;
}

void bad_numbers_are_told_from_bad_bytes() {
  Save save = Game(bullet, 0).save();
  for (const std::int64_t wild : {INT64_MIN, std::int64_t{-1}, INT64_MAX}) {
    CHECK(restore_throws<std::invalid_argument>(save, wild, 1));
    CHECK(restore_throws<std::invalid_argument>(save, 0, wild));
  }

  save.back() ^= 1;
  CHECK(restore_throws<BadBytes>(save, 0, 1));
  CHECK(restore_throws<BadBytes>({}, 0, 1));
}

void a_game_frees_its_memory() {
  const std::int64_t before = live_blocks;
  {
    Game game(bullet, 0);
    CHECK(game.ping(0, white, 250).effect.kind == arbiter_Effect_noted);
    play(game, 1000);
    const Game restored(game.save(), 0, 1);
    CHECK(live_blocks > before);  // Otherwise the count isn't seeing the library's blocks.
  }
  CHECK(live_blocks == before);
}

bool show_the_same_time(const Status &a, const Status &b) {
  const auto is_same = [&](Side player) {
    return part_of(a, player).clock_ms == part_of(b, player).clock_ms &&
           part_of(a, player).allowance_ms == part_of(b, player).allowance_ms;
  };
  return is_same(white) && is_same(black);
}

// Takes back every move, and checks that each turn starts again as `history` says it first did.
void take_back_to_the_start(Game &game, Millis now, const std::vector<Status> &history) {
  for (std::int64_t ply = std::ssize(history) - 1; ply >= 0; ply--) {
    const Status &expected = history[ply];
    const Side asker = expected.to_move;
    const Turn turn{ply, game.status().turn.takebacks};

    // The delays vary, and some are 0.
    const Status asked = game.offer_takeback(now += ply % 8, asker, turn).status;
    const std::int64_t id = part_of(asked, asker).offers.takeback.value.id;
    const Status got = game.accept(now += ply % 11, opponent_of(asker), id).status;
    CHECK(got.turn.ply == ply && show_the_same_time(got, expected));
  }
}

// Each of these plays one turn of a long game, and moves `now` on to the end of it.
Update play_with_steady_lag(Game &game, Millis &now, int ply) {
  return play(game, now += 200 + ply % 997, ply % 997);
}

Update play_with_varied_lag(Game &game, Millis &now, int ply) {
  return play(game, now += ply % 997 + ply % 613, ply % 997);
}

Update play_with_gifts(Game &game, Millis &now, int ply) {
  for (const Side giver : {white, black}) {
    CHECK(game.give_time(now += 5, giver, 15'000).effect.kind == arbiter_Effect_noted);
  }
  return play(game, now += ply % 997);
}

// The 75-move rule ends every game by ply 17,697.
void the_longest_game_is_taken_back_with_or_without_a_restart(
    Update (*play_turn)(Game &, Millis &, int)) {
  Game game(bullet, 0);
  std::vector<Status> history;
  Millis now = 0;
  for (int ply = 0; ply < 17'697; ply++) {
    history.push_back(game.status());
    CHECK(play_turn(game, now, ply).effect.kind == arbiter_Effect_moved);
  }

  Game restored(game.save(), 0, 120'000);
  CHECK(restored.reconnect(1, white).status.is_paused);
  const Status resumed = restored.reconnect(2, black).status;
  CHECK(!resumed.is_paused && show_the_same_time(resumed, game.status()));

  take_back_to_the_start(game, now, history);
  take_back_to_the_start(restored, 2, history);
}

// Two threads play in every game, and a third is its timer. Each then tries to end it.
void racing_threads_get_one_result_a_game() {
  struct Table {
    std::mutex lock;
    Game game{bullet, 0};
    Millis now = 0;
    int results = 0;
  };
  std::deque<Table> tables(10'000);

  const auto run = [&](auto each_round, auto last) {
    for (int round = 0; round <= 40; round++) {
      for (Table &table : tables) {
        const std::lock_guard held(table.lock);
        table.now += 100;
        table.results += (round < 40 ? each_round(table) : last(table)).just_ended;
      }
    }
  };
  const auto player = [&](Side side) {
    const auto move = [&](Table &t) {
      return t.game.move(t.now, side, t.game.status().turn, arbiter_Verdict_legal, 50);
    };
    run(move, [&](Table &t) { return t.game.resign(t.now, side); });
  };

  std::thread whites(player, white), blacks(player, black);
  run([](Table &t) { return t.game.tick(t.now); },
      [](Table &t) { return t.game.tick(t.now += 1'000'000); });
  whites.join();
  blacks.join();
  for (const Table &table : tables) CHECK(table.results == 1);
}

}  // namespace

int main() {
  arbiter_use_allocator(&counting_allocator);

  a_clock_runs_out();
  lag_is_credited();
  a_queued_move_is_tried();
  a_draw_is_agreed();
  a_move_is_taken_back();
  a_game_is_abandoned();
  a_player_ends_the_game();
  for (const Side player : {white, black}) {
    a_verdict_is_passed_on(player);
    a_report_is_made_for_its_own_player(player);
    a_gift_goes_to_the_opponent(player);
  }
  wild_numbers_do_not_abort_the_server();
  a_game_is_saved_and_restored();
  bad_numbers_are_told_from_bad_bytes();
  a_game_frees_its_memory();
  for (const auto play_turn : {play_with_steady_lag, play_with_varied_lag, play_with_gifts}) {
    the_longest_game_is_taken_back_with_or_without_a_restart(play_turn);
  }
  racing_threads_get_one_result_a_game();

  CHECK(live_blocks == 0);
  std::puts("The C++ tests passed.");
}
