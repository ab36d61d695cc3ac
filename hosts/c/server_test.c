// Uses the library as a busy server would: many solvers at once, and input of a hostile size.
#include <pthread.h>
#include <stdio.h>
#include <stdlib.h>
#include <string.h>
#include "rebus.h"

#define TEXT(literal) {.data = (uint8_t *)literal, .size = sizeof literal - 1}
#define PIECE(position) {.kind = rebus_Subject_piece, .piece = position}
#define WORD(position) {.kind = rebus_Subject_word, .word = position}
#define EXPECT(condition) ((condition) ? (void)0 : fail(__LINE__, #condition))

static void fail(int line, const char *condition) {
  fprintf(stderr, "server_test.c:%d: expected %s\n", line, condition);
  exit(1);
}

static const rebus_RawPiece pieces[] = {
    {.kind = rebus_PieceKind_printed, .text = TEXT("DR")}, {.kind = rebus_PieceKind_pictured, .text = TEXT("ago")},
    {.kind = rebus_PieceKind_printed, .text = TEXT("V")},  {.kind = rebus_PieceKind_pictured, .text = TEXT("ola")},
    {.kind = rebus_PieceKind_printed, .text = TEXT("N")},  {.kind = rebus_PieceKind_pictured, .text = TEXT("tè")},
};
static const rebus_RawHint hints[] = {
    {.about = PIECE(1), .strength = 1, .text = TEXT("Serve per cucire.")},
    {.about = PIECE(3), .strength = 2, .text = TEXT("Si fa allo stadio.")},
    {.about = PIECE(5), .strength = 3, .text = TEXT("Si beve alle cinque.")},
};

static rebus_Puzzle dragon(void) {
  rebus_PuzzleOrBadPuzzle made = rebus_Puzzle_new((rebus_RawPieceSlice){pieces, 6}, (rebus_Bytes)TEXT("Drago volante"),
                                                  (rebus_RawHintSlice){hints, 3});
  EXPECT(made.kind == rebus_PuzzleOrBadPuzzle_ok);
  return made.ok;
}

static void expect_guess(rebus_Session *session, const char *text, int reply_kind) {
  rebus_ReplyOrBadGuess judged = rebus_Session_guess(session, (rebus_Bytes){(const uint8_t *)text, strlen(text)});
  EXPECT(judged.kind == rebus_ReplyOrBadGuess_ok && judged.ok.kind == reply_kind);
  rebus_drop_Reply(&judged.ok);
}

static void expect_first_word(rebus_Session *session, const char *letters) {
  rebus_Reply reply = rebus_Session_show_word(session);
  EXPECT(reply.kind == rebus_Reply_shown_word && reply.shown_word.position == 0);
  EXPECT(reply.shown_word.letters.size == strlen(letters));
  EXPECT(memcmp(reply.shown_word.letters.data, letters, strlen(letters)) == 0);
  rebus_drop_Reply(&reply);
}

static bool is_about_piece(const rebus_Reply *reply, int piece) {
  return reply->kind == rebus_Reply_hint && reply->hint.about.kind == rebus_Subject_piece &&
         reply->hint.about.piece == piece;
}

// Solves a different piece in each game, and expects the hints for just the other two, and then a word.
static void *play_games(void *puzzle) {
  for (int game = 0; game < 300; game++) {
    int solved = 1 + 2 * (game % 3);
    rebus_Session session;
    rebus_Session_new(puzzle, &session);
    expect_guess(&session, (const char *)pieces[solved].text.data, rebus_Reply_confirmation);
    for (int piece = 1; piece < 6; piece += 2) {
      if (piece == solved) continue;
      rebus_Reply reply = rebus_Session_help(&session);
      EXPECT(is_about_piece(&reply, piece));
      rebus_drop_Reply(&reply);
    }
    expect_first_word(&session, "drago");
    expect_guess(&session, "drago volante", rebus_Reply_answer);
    rebus_drop_Session(&session);
  }
  return NULL;
}

static void solvers_share_a_puzzle(void) {
  rebus_Puzzle puzzle = dragon();
  pthread_t threads[8];
  for (int i = 0; i < 8; i++) EXPECT(pthread_create(&threads[i], NULL, play_games, &puzzle) == 0);
  for (int i = 0; i < 8; i++) EXPECT(pthread_join(threads[i], NULL) == 0);
  rebus_drop_Puzzle(&puzzle);
}

static void a_session_and_its_reply_outlive_their_sources(void) {
  rebus_Puzzle puzzle = dragon();
  rebus_Session session;
  rebus_Session_new(&puzzle, &session);
  rebus_drop_Puzzle(&puzzle);
  rebus_Reply reply = rebus_Session_give_up(&session);
  rebus_drop_Session(&session);
  EXPECT(reply.kind == rebus_Reply_answer && reply.answer.phrase.size == 13);
  EXPECT(memcmp(reply.answer.phrase.data, "Drago volante", 13) == 0);
  rebus_drop_Reply(&reply);
}

static void a_hint_in_latin_1_is_refused_and_other_sessions_go_on(void) {
  rebus_Puzzle puzzle = dragon();
  rebus_Session session;
  rebus_Session_new(&puzzle, &session);
  expect_guess(&session, "ago", rebus_Reply_confirmation);

  const rebus_RawPiece stairs[] = {
      {.kind = rebus_PieceKind_printed, .text = TEXT("S")},     {.kind = rebus_PieceKind_pictured, .text = TEXT("ali")},
      {.kind = rebus_PieceKind_pictured, .text = TEXT("re")},   {.kind = rebus_PieceKind_printed, .text = TEXT("L")},
      {.kind = rebus_PieceKind_pictured, .text = TEXT("esca")}, {.kind = rebus_PieceKind_printed, .text = TEXT("LE")},
  };
  const rebus_RawHint stairs_hints[] = {
      {.about = PIECE(1), .strength = 1, .text = TEXT("Servono per volare.")},
      {.about = PIECE(2), .strength = 1, .text = TEXT("\xc8 il marito della regina.")},
  };
  rebus_PuzzleOrBadPuzzle made = rebus_Puzzle_new(
      (rebus_RawPieceSlice){stairs, 6}, (rebus_Bytes)TEXT("Salire le scale"), (rebus_RawHintSlice){stairs_hints, 2});
  EXPECT(made.kind == rebus_PuzzleOrBadPuzzle_failed);
  EXPECT(made.failed.kind == rebus_BadPuzzle_hint_not_utf8 && made.failed.hint_not_utf8 == 1);

  rebus_Reply reply = rebus_Session_help(&session);
  EXPECT(is_about_piece(&reply, 3));
  expect_guess(&session, "drago volante", rebus_Reply_answer);
  rebus_drop_Reply(&reply);
  rebus_drop_Session(&session);
  rebus_drop_Puzzle(&puzzle);
}

// Ends each set of a rebus's six texts with `bad`. They're numbered in the order of blame.
static void the_first_text_that_isnt_utf8_is_named(const char *bad) {
  const char *good[] = {"S", "ali", "Sali", "Volano.", "Sono due.", "Hanno le piume."};
  for (int spoiled = 1; spoiled < 1 << 6; spoiled++) {
    char texts[6][32];
    size_t sizes[6];
    for (int i = 0; i < 6; i++) sizes[i] = (size_t)sprintf(texts[i], "%s%s", good[i], spoiled >> i & 1 ? bad : "");
    rebus_RawPiece its_pieces[2];
    rebus_RawHint its_hints[3];
    for (int i = 0; i < 2; i++) {
      rebus_PieceKind kind = i ? rebus_PieceKind_pictured : rebus_PieceKind_printed;
      its_pieces[i] = (rebus_RawPiece){.kind = kind, .text = {(uint8_t *)texts[i], sizes[i], 0}};
    }
    for (int i = 0; i < 3; i++) {
      its_hints[i] = (rebus_RawHint){.about = PIECE(1), .text = {(uint8_t *)texts[3 + i], sizes[3 + i], 0}};
    }

    rebus_Bytes phrase = {(uint8_t *)texts[2], sizes[2]};
    rebus_PuzzleOrBadPuzzle made =
        rebus_Puzzle_new((rebus_RawPieceSlice){its_pieces, 2}, phrase, (rebus_RawHintSlice){its_hints, 3});
    EXPECT(made.kind == rebus_PuzzleOrBadPuzzle_failed);
    rebus_BadPuzzle problem = made.failed;
    int first = __builtin_ctz(spoiled);
    if (first < 2) EXPECT(problem.kind == rebus_BadPuzzle_piece_not_utf8 && problem.piece_not_utf8 == first);
    if (first == 2) EXPECT(problem.kind == rebus_BadPuzzle_phrase_not_utf8);
    if (first > 2) EXPECT(problem.kind == rebus_BadPuzzle_hint_not_utf8 && problem.hint_not_utf8 == first - 3);
  }
}

static void no_kind_of_bad_encoding_stops_the_server(void) {
  for (int byte = 0x80; byte <= 0xff; byte++) the_first_text_that_isnt_utf8_is_named((char[]){(char)byte, 0});
  the_first_text_that_isnt_utf8_is_named("\xe2\x80");          // Cut short.
  the_first_text_that_isnt_utf8_is_named("\xc0\xa0");          // Longer than it need be.
  the_first_text_that_isnt_utf8_is_named("\xed\xa0\x80");      // A surrogate.
  the_first_text_that_isnt_utf8_is_named("\xf4\x90\x80\x80");  // Past the last character.
}

// Returns about 4 MB of `filler`, followed by `end`.
static char *huge_text(const char *filler, const char *end) {
  size_t size = strlen(filler), copies = (4 << 20) / size;
  char *text = malloc(size * copies + strlen(end) + 1);
  EXPECT(text);
  for (size_t i = 0; i < copies; i++) memcpy(text + i * size, filler, size);
  strcpy(text + size * copies, end);
  return text;
}

static rebus_PuzzleOrBadPuzzle dragon_with_huge_hint(rebus_Subject about, const char *filler, const char *end) {
  char *text = huge_text(filler, end);
  rebus_RawHint hint = {.about = about, .text = {(uint8_t *)text, strlen(text), 0}};
  rebus_PuzzleOrBadPuzzle made = rebus_Puzzle_new((rebus_RawPieceSlice){pieces, 6}, (rebus_Bytes)TEXT("Drago volante"),
                                                  (rebus_RawHintSlice){&hint, 1});
  free(text);
  return made;
}

static void a_huge_hint_is_read_to_its_end(const char *filler) {
  rebus_PuzzleOrBadPuzzle made = dragon_with_huge_hint((rebus_Subject)PIECE(1), filler, " drago non volante");
  EXPECT(made.kind == rebus_PuzzleOrBadPuzzle_failed && made.failed.kind == rebus_BadPuzzle_hint_spells_answer);
  made = dragon_with_huge_hint((rebus_Subject)PIECE(1), filler, "\xc8");
  EXPECT(made.kind == rebus_PuzzleOrBadPuzzle_failed && made.failed.kind == rebus_BadPuzzle_hint_not_utf8);
  made = dragon_with_huge_hint((rebus_Subject)PIECE(1), filler, " drago");
  EXPECT(made.kind == rebus_PuzzleOrBadPuzzle_ok);
  rebus_drop_Puzzle(&made.ok);
  made = dragon_with_huge_hint((rebus_Subject)WORD(0), filler, " drago");
  EXPECT(made.kind == rebus_PuzzleOrBadPuzzle_failed && made.failed.kind == rebus_BadPuzzle_hint_has_its_word);
}

static void a_huge_guess_is_read_to_its_end(const char *filler) {
  char *text = huge_text(filler, " ola");
  rebus_Puzzle puzzle = dragon();
  rebus_Session session;
  rebus_Session_new(&puzzle, &session);
  expect_guess(&session, text, rebus_Reply_confirmation);
  rebus_IntList unsolved = rebus_Session_unsolved(&session);
  EXPECT(unsolved.size == 2 && unsolved.data[0] == 1 && unsolved.data[1] == 5);
  rebus_IntList unfound = rebus_Session_unfound(&session);
  EXPECT(unfound.size == 2 && unfound.data[0] == 0 && unfound.data[1] == 1);

  rebus_drop_IntList(&unfound);
  rebus_drop_IntList(&unsolved);
  rebus_drop_Session(&session);
  rebus_drop_Puzzle(&puzzle);
  free(text);
}

static void a_huge_word_is_shown_whole(void) {
  char *word = huge_text("ago", ""), *picture = huge_text("ago", "la"), *phrase = huge_text("AGO", " la");
  rebus_RawPiece piece = {.kind = rebus_PieceKind_pictured, .text = {(uint8_t *)picture, strlen(picture), 0}};
  rebus_PuzzleOrBadPuzzle made = rebus_Puzzle_new(
      (rebus_RawPieceSlice){&piece, 1}, (rebus_Bytes){(uint8_t *)phrase, strlen(phrase)}, (rebus_RawHintSlice){hints, 0});
  EXPECT(made.kind == rebus_PuzzleOrBadPuzzle_ok);
  rebus_Session session;
  rebus_Session_new(&made.ok, &session);
  expect_first_word(&session, word);

  rebus_drop_Session(&session);
  rebus_drop_Puzzle(&made.ok);
  free(phrase);
  free(picture);
  free(word);
}

int main(void) {
  solvers_share_a_puzzle();
  a_session_and_its_reply_outlive_their_sources();
  no_kind_of_bad_encoding_stops_the_server();
  a_hint_in_latin_1_is_refused_and_other_sessions_go_on();
  a_huge_hint_is_read_to_its_end("è ");
  a_huge_hint_is_read_to_its_end("\u0301\u0323");
  a_huge_guess_is_read_to_its_end("a ");
  a_huge_guess_is_read_to_its_end("ago");
  a_huge_guess_is_read_to_its_end("pagoda ");
  a_huge_guess_is_read_to_its_end("\u0301\u0323");  // Accents that have to be put in order.
  a_huge_word_is_shown_whole();
}
