// Plays one rebus on standard input and output, as a puzzle server would for each connection.
//
//     play puzzles/stairs.txt
#define _POSIX_C_SOURCE 200809L
#include <inttypes.h>
#include <stdio.h>
#include <stdlib.h>
#include <string.h>
#include "rebus.h"

static _Noreturn void quit(const char *why, const char *detail) {
  fprintf(stderr, "play: %s%s\n", why, detail);
  exit(1);
}

static void *allocated(void *memory) {
  if (!memory) quit("out of memory", "");
  return memory;
}

// ---- The puzzle's file ----

// What the author wrote. A server would keep this beside the picture.
typedef struct {
  rebus_RawPiece *pieces;
  rebus_RawHint *hints;
  size_t piece_count, hint_count;
  rebus_U8List phrase;
} Source;

// A capacity of 0 tells the library that the memory is ours.
static rebus_U8List copy_text(const char *text) {
  return (rebus_U8List){.data = allocated(strdup(text)), .size = strlen(text), .capacity = 0};
}

static void add_piece(Source *source, rebus_PieceKind kind, const char *text) {
  source->pieces = allocated(realloc(source->pieces, (source->piece_count + 1) * sizeof(rebus_RawPiece)));
  source->pieces[source->piece_count++] = (rebus_RawPiece){.kind = kind, .text = copy_text(text)};
}

static void add_hint(Source *source, rebus_Subject about, const char *rest) {
  char *text;
  long long strength = strtoll(rest, &text, 10);
  if (text == rest || *text != ' ') quit("a hint needs a strength and a text: ", rest);
  source->hints = allocated(realloc(source->hints, (source->hint_count + 1) * sizeof(rebus_RawHint)));
  source->hints[source->hint_count++] =
      (rebus_RawHint){.about = about, .strength = strength, .text = copy_text(text + 1)};
}

// The line is "hint STRENGTH TEXT", and it's about the piece above it.
static void add_picture_hint(Source *source, const char *rest) {
  add_hint(source, (rebus_Subject){.kind = rebus_Subject_piece, .piece = (int64_t)source->piece_count - 1}, rest);
}

// The line is "word POSITION STRENGTH TEXT", and it counts the phrase's words from 1.
static void add_word_hint(Source *source, const char *rest) {
  char *end;
  long long position = strtoll(rest, &end, 10);
  if (end == rest || *end != ' ') quit("a word's hint needs a position, a strength and a text: ", rest);

  // Taking 1 from the lowest number would overflow. The library refuses any that's negative.
  int64_t word = position < 0 ? position : position - 1;
  add_hint(source, (rebus_Subject){.kind = rebus_Subject_word, .word = word}, end + 1);
}

static const char *after(const char *line, const char *prefix) {
  return strncmp(line, prefix, strlen(prefix)) == 0 ? line + strlen(prefix) : NULL;
}

static Source read_source(const char *path) {
  FILE *file = fopen(path, "r");
  if (!file) quit("can't open ", path);
  Source source = {0};
  char *line = NULL;
  for (size_t room = 0; getline(&line, &room, file) >= 0;) {
    line[strcspn(line, "\r\n")] = 0;
    const char *rest;
    if ((rest = after(line, "printed "))) add_piece(&source, rebus_PieceKind_printed, rest);
    else if ((rest = after(line, "pictured "))) add_piece(&source, rebus_PieceKind_pictured, rest);
    else if ((rest = after(line, "hint "))) add_picture_hint(&source, rest);
    else if ((rest = after(line, "word "))) add_word_hint(&source, rest);
    else if ((rest = after(line, "phrase ")) && !source.phrase.data) source.phrase = copy_text(rest);
    else if (line[0] && line[0] != '#') quit("unexpected line: ", line);
  }
  if (ferror(file)) quit("can't read ", path);
  if (!source.phrase.data) quit("there's no phrase in ", path);
  free(line);
  fclose(file);
  return source;
}

static void free_source(Source *source) {
  for (size_t i = 0; i < source->piece_count; i++) free(source->pieces[i].text.data);
  for (size_t i = 0; i < source->hint_count; i++) free(source->hints[i].text.data);
  free(source->pieces);
  free(source->hints);
  free(source->phrase.data);
}

static _Noreturn void refuse(rebus_BadPuzzle problem) {
  switch (problem.kind) {
  case rebus_BadPuzzle_empty_piece:
    fprintf(stderr, "play: piece %" PRId64 " has no letters\n", problem.empty_piece + 1);
    break;
  case rebus_BadPuzzle_no_pictures:
    fprintf(stderr, "play: no piece is pictured\n");
    break;
  case rebus_BadPuzzle_readings_differ:
    fprintf(stderr, "play: the readings differ at letter %" PRId64 "\n", problem.readings_differ + 1);
    break;
  case rebus_BadPuzzle_hint_without_picture:
    fprintf(stderr, "play: hint %" PRId64 " isn't about a picture\n", problem.hint_without_picture + 1);
    break;
  case rebus_BadPuzzle_blank_hint:
    fprintf(stderr, "play: hint %" PRId64 " is blank\n", problem.blank_hint + 1);
    break;
  case rebus_BadPuzzle_hint_spells_answer:
    fprintf(stderr, "play: hint %" PRId64 " spells the answer\n", problem.hint_spells_answer + 1);
    break;
  case rebus_BadPuzzle_piece_not_utf8:
    fprintf(stderr, "play: piece %" PRId64 " isn't UTF-8\n", problem.piece_not_utf8 + 1);
    break;
  case rebus_BadPuzzle_phrase_not_utf8:
    fprintf(stderr, "play: the phrase isn't UTF-8\n");
    break;
  case rebus_BadPuzzle_hint_not_utf8:
    fprintf(stderr, "play: hint %" PRId64 " isn't UTF-8\n", problem.hint_not_utf8 + 1);
    break;
  case rebus_BadPuzzle_not_divided_afresh:
    fprintf(stderr, "play: the phrase isn't divided afresh\n");
    break;
  case rebus_BadPuzzle_hint_without_word:
    fprintf(stderr, "play: hint %" PRId64 " is about a word that the phrase doesn't have\n", problem.hint_without_word + 1);
    break;
  case rebus_BadPuzzle_hint_has_its_word:
    fprintf(stderr, "play: hint %" PRId64 " has the word that it's about\n", problem.hint_has_its_word + 1);
    break;
  }
  exit(1);
}

static rebus_Puzzle check(const Source *source) {
  rebus_RawPieceSlice pieces = {source->pieces, source->piece_count};
  rebus_RawHintSlice hints = {source->hints, source->hint_count};
  rebus_Bytes phrase = {source->phrase.data, source->phrase.size};
  rebus_PuzzleOrBadPuzzle made = rebus_Puzzle_new(pieces, phrase, hints);
  if (made.kind == rebus_PuzzleOrBadPuzzle_failed) refuse(made.failed);
  return made.ok;
}

// ---- Putting replies into words ----

// Stands in for the picture. Each hidden piece is shown as its number.
static void show_puzzle(const Source *source, const rebus_Puzzle *puzzle) {
  for (size_t i = 0; i < source->piece_count; i++) {
    if (source->pieces[i].kind == rebus_PieceKind_printed) printf("%s ", source->pieces[i].text.data);
    else printf("[%zu] ", i + 1);
  }
  rebus_IntList diagram = rebus_Puzzle_diagram(puzzle);
  for (size_t i = 0; i < diagram.size; i++) printf("%s%" PRId64, i ? ", " : "= (", diagram.data[i]);
  rebus_drop_IntList(&diagram);
  puts(")\nType a guess, ? for help, ?? to be shown a word, or ! to give up.");
}

static void ask(rebus_Question question) {
  switch (question.kind) {
  case rebus_Question_what_is:
    printf("What does [%" PRId64 "] show?\n", question.what_is + 1);
    break;
  case rebus_Question_almost_piece:
    printf("You're close to [%" PRId64 "]. Could it be a slightly different word?\n", question.almost_piece + 1);
    break;
  case rebus_Question_almost_word:
    printf("You're close to word %" PRId64 ". Could it be slightly different?\n", question.almost_word + 1);
    break;
  case rebus_Question_out_of_hints:
    printf("I have no more hints. What does [%" PRId64 "] show?\n", question.out_of_hints + 1);
    break;
  case rebus_Question_regroup:
    printf("You have every piece. Divide their letters afresh: what is word %" PRId64 "?\n", question.regroup + 1);
    break;
  case rebus_Question_out_of_word_hints:
    printf("I have no more hints. What is word %" PRId64 "?\n", question.out_of_word_hints + 1);
    break;
  case rebus_Question_write_phrase:
    puts("You have every word. Can you write the phrase alone, and in order?");
    break;
  }
}

static void confirm(const Source *source, const rebus_Confirmation *right) {
  for (size_t i = 0; i < right->pieces.size; i++) {
    int64_t piece = right->pieces.data[i];
    printf("[%" PRId64 "] is \"%s\". ", piece + 1, source->pieces[piece].text.data);
  }
  for (size_t i = 0; i < right->words.size; i++) {
    printf("You have word %" PRId64 " of the phrase. ", right->words.data[i] + 1);
  }
  ask(right->next);
}

static void show_hint(const rebus_Hint *hint) {
  if (hint->about.kind == rebus_Subject_piece) printf("About [%" PRId64 "]: ", hint->about.piece + 1);
  else printf("About word %" PRId64 ": ", hint->about.word + 1);
  printf("%.*s\n", (int)hint->text.size, hint->text.data);
}

static void say(const Source *source, const rebus_Reply *reply) {
  switch (reply->kind) {
  case rebus_Reply_confirmation:
    confirm(source, &reply->confirmation);
    break;
  case rebus_Reply_question:
    ask(reply->question);
    break;
  case rebus_Reply_hint:
    show_hint(&reply->hint);
    break;
  case rebus_Reply_shown_word:
    printf("Word %" PRId64 " is \"%.*s\".\n", reply->shown_word.position + 1, (int)reply->shown_word.letters.size,
           reply->shown_word.letters.data);
    break;
  case rebus_Reply_answer:
    printf("%s: %.*s\n", reply->answer.ending == rebus_Ending_found ? "Solved" : "The answer",
           (int)reply->answer.phrase.size, reply->answer.phrase.data);
    break;
  }
}

// ---- One solver ----

static bool is_blank(char c) { return c == ' ' || c == '\t'; }

// Replies to one line, and returns whether the session is over.
static bool take_turn(const Source *source, rebus_Session *session, const char *line, size_t size) {
  while (size > 0 && is_blank(line[size - 1])) size--;
  for (; size > 0 && is_blank(line[0]); size--) line++;

  rebus_Reply reply;
  if (size == 1 && line[0] == '?') {
    reply = rebus_Session_help(session);
  } else if (size == 2 && line[0] == '?' && line[1] == '?') {
    reply = rebus_Session_show_word(session);
  } else if (size == 1 && line[0] == '!') {
    reply = rebus_Session_give_up(session);
  } else {
    rebus_ReplyOrBadGuess judged = rebus_Session_guess(session, (rebus_Bytes){(const uint8_t *)line, size});
    if (judged.kind == rebus_ReplyOrBadGuess_failed) {
      puts("I can only read UTF-8.");
      return false;
    }
    reply = judged.ok;
  }
  say(source, &reply);
  bool is_over = reply.kind == rebus_Reply_answer;
  rebus_drop_Reply(&reply);
  return is_over;
}

int main(int argc, char **argv) {
  if (argc != 2) quit("usage: play PUZZLE", "");
  setvbuf(stdout, NULL, _IOLBF, 0);
  Source source = read_source(argv[1]);
  rebus_Puzzle puzzle = check(&source);
  show_puzzle(&source, &puzzle);

  rebus_Session session;
  rebus_Session_new(&puzzle, &session);
  char *line = NULL;
  size_t room = 0;
  for (ssize_t size; (size = getline(&line, &room, stdin)) >= 0;) {
    while (size > 0 && (line[size - 1] == '\n' || line[size - 1] == '\r')) size--;
    if (take_turn(&source, &session, line, (size_t)size)) break;
  }

  free(line);
  rebus_drop_Session(&session);
  rebus_drop_Puzzle(&puzzle);
  free_source(&source);
}
