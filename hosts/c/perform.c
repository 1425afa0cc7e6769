// Stands in for the firmware: performs a scripted phrase into a WAV file.
//
// A script has one command on each line, and # starts a comment.
//   scale RATE HZ HZ ...               sets the voice up, and has to come first
//   registers RATE L HZ HZ ...         in place of scale, with L notes in the lower register
//   hold MS BREATH LIP FINGERS [KEY]   jumps to these readings, and holds them
//   ramp MS BREATH LIP FINGERS [KEY]   moves evenly to these readings
//   volume DB                          sets the volume, from -40 to 12 decibels, and takes no time
// FINGERS is how many holes are open. 2 plays note 2, and 2.5 half covers the next hole.
// KEY is the register key, which is 0 (up) if it's left out. With 1 (down), 2 plays note L + 2.

#include "reed.h"
#include <math.h>
#include <stdio.h>
#include <stdlib.h>
#include <string.h>
#include <sys/stat.h>

enum { block_size = 32, header_size = 44 };

// A WAV file's sizes have 32 bits, and each sample takes two bytes.
static const double most_samples = (UINT32_MAX - header_size) / 2;

typedef struct { double breath, lip, fingers, key; } Pose;

static reed_Voice voice;
static long rate;
static uint32_t samples_written;
static int line_number;

static _Noreturn void refuse(const char *why) {
  fprintf(stderr, "line %d: %s\n", line_number, why);
  exit(2);
}

static _Noreturn void file_failed(const char *path) {
  perror(path);
  exit(2);
}

static void put_number(FILE *file, uint32_t number, int bytes) {
  for (int i = 0; i < bytes; i++) fputc(number >> (8 * i) & 0xff, file);
}

static void put_header(FILE *wav) {
  fputs("RIFF", wav);
  put_number(wav, header_size - 8 + 2 * samples_written, 4);
  fputs("WAVEfmt ", wav);
  put_number(wav, 16, 4);        // the format's size
  put_number(wav, 1, 2);         // PCM
  put_number(wav, 1, 2);         // mono
  put_number(wav, rate, 4);
  put_number(wav, 2 * rate, 4);  // bytes in a second
  put_number(wav, 2, 2);         // bytes in a sample
  put_number(wav, 16, 2);        // bits in a sample
  fputs("data", wav);
  put_number(wav, 2 * samples_written, 4);
}

// Reads the numbers that are left on the line, and returns how many there were.
static size_t read_numbers(double *numbers, size_t room) {
  size_t count = 0;
  for (char *word, *end; (word = strtok(NULL, " \t\r\n")); count++) {
    if (count == room) refuse("too many numbers");
    numbers[count] = strtod(word, &end);
    if (*end) refuse("expected a number");
  }
  return count;
}

static bool is_whole(double number) { return fabs(number) < 1e9 && number == floor(number); }

// Sets the voice up and prints its report. Returns whether every note is in tune.
static bool set_up(bool has_registers) {
  static const char *const problems[] = {
    [reed_Problem_bad_sample_rate] = "the sample rate is out of range",
    [reed_Problem_empty_scale] = "the scale has no notes",
    // This is never printed, since `numbers` has no room for such a scale, and read_numbers refuses
    // the line first. It's here so that every problem has a message.
    [reed_Problem_too_many_notes] = "the scale has too many notes",
    [reed_Problem_bad_pitch] = "a pitch isn't a positive number",
    [reed_Problem_not_rising] = "the scale has to rise",
    [reed_Problem_bad_lower_count] = "the lower register needs from half of the notes to all of them",
  };
  static const char *const reasons[] = {
    [reed_Reason_too_low] = "too low",
    [reed_Reason_too_high] = "too high",
    [reed_Reason_too_close] = "too close to the note below",
    [reed_Reason_no_tone] = "no steady tone",
    [reed_Reason_out_of_tune] = "stays out of tune",
    [reed_Reason_no_partner] = "its partner in the lower register is unreachable",
    [reed_Reason_not_a_twelfth] = "too far from a twelfth above its partner",
  };

  double numbers[2 + reed_max_notes];
  size_t first_pitch = has_registers ? 2 : 1;
  size_t count = read_numbers(numbers, first_pitch + reed_max_notes);
  if (count == 0 || !is_whole(numbers[0])) refuse("expected a sample rate");
  if (has_registers && (count == 1 || !is_whole(numbers[1]))) refuse("expected a count of lower notes");
  rate = (long)numbers[0];

  reed_F64Slice scale = {numbers + first_pitch, count - first_pitch};
  reed_TuningOrProblem tuning = has_registers
    ? reed_Voice_set_up_registers(&voice, rate, scale, (int64_t)numbers[1])
    : reed_Voice_set_up(&voice, rate, scale);
  if (tuning.kind == reed_TuningOrProblem_failed) refuse(problems[tuning.failed.kind]);

  for (size_t i = 0; i < scale.size; i++) {
    reed_Note note = tuning.ok.notes.data[i];
    printf("note %zu, %.2f Hz: ", i, scale.data[i]);
    if (note.kind == reed_Note_in_tune)
      printf("%+.2f cents, %.1f mm from the reed\n", note.in_tune.cents, 1000 * note.in_tune.meters);
    else
      printf("unreachable, %s\n", reasons[note.unreachable]);
  }
  return tuning.ok.unreachable_count == 0;
}

static void set_volume(void) {
  double decibels;
  if (read_numbers(&decibels, 1) < 1) refuse("expected DB");
  if (!reed_Voice_set_volume(&voice, decibels)) refuse("the volume has to be from -40 to 12");
}

static double between(double from, double to, double share) {
  return share < 1 ? from + share * (to - from) : to;
}

static void perform(FILE *samples, Pose *pose, bool is_ramp) {
  double numbers[5] = {0};
  if (read_numbers(numbers, 5) < 4) refuse("expected MS BREATH LIP FINGERS");
  double length = round(numbers[0] * rate / 1000);
  if (!(length >= 0 && length <= most_samples - samples_written)) refuse("that length won't fit");
  Pose goal = {numbers[1], numbers[2], numbers[3], numbers[4]};

  for (double done = 0; done < length; done += block_size) {
    size_t size = (size_t)fmin(block_size, length - done);
    double share = is_ramp ? (done + size) / length : 1;
    reed_Controls controls = {.breath = between(pose->breath, goal.breath, share),
                              .lip = between(pose->lip, goal.lip, share),
                              .key = between(pose->key, goal.key, share)};

    // The library takes anything over 1 as covered, and anything under 0 as open.
    double fingers = between(pose->fingers, goal.fingers, share);
    for (int hole = 0; hole < reed_max_holes; hole++) controls.covers.data[hole] = hole + 1 - fingers;

    float block[block_size];
    reed_Voice_render(&voice, &controls, (reed_MutableF32Slice){block, size});
    for (size_t i = 0; i < size; i++) put_number(samples, (uint32_t)lrintf(32767 * block[i]), 2);
    samples_written += size;
  }
  *pose = goal;
}

// Writes the sound file, from the samples that were kept aside.
static void save(FILE *samples, const char *path) {
  if (fseek(samples, 0, SEEK_SET) || ferror(samples)) file_failed("temporary file");
  FILE *wav = fopen(path, "wb");
  if (!wav) file_failed(path);
  put_header(wav);
  for (int byte; (byte = fgetc(samples)) != EOF;) fputc(byte, wav);
  if (ferror(samples)) file_failed("temporary file");
  if (ferror(wav) || fclose(wav)) file_failed(path);
}

// One file can have many names and links, so this goes by what the path leads to.
static bool is_same_file(FILE *file, const char *path) {
  struct stat opened, named;
  if (fstat(fileno(file), &opened)) file_failed("script");
  return !stat(path, &named) && opened.st_dev == named.st_dev && opened.st_ino == named.st_ino;
}

int main(int argc, char **argv) {
  if (argc != 3) {
    fputs("usage: perform SCRIPT OUTPUT.wav\n", stderr);
    return 2;
  }

  FILE *script = fopen(argv[1], "r");
  if (!script) file_failed(argv[1]);
  if (is_same_file(script, argv[2])) {
    fprintf(stderr, "%s: the sound file is the script itself, and would overwrite it\n", argv[2]);
    return 2;
  }

  // The output isn't touched until the whole script has been played.
  FILE *samples = tmpfile();
  if (!samples) file_failed("temporary file");

  reed_Voice_new(&voice);
  Pose pose = {.breath = 0, .lip = 0.5, .fingers = 0, .key = 0};
  bool is_in_tune = false;
  char *line = NULL;
  for (size_t room = 0; getline(&line, &room, script) >= 0;) {
    line_number++;
    line[strcspn(line, "#")] = 0;
    char *command = strtok(line, " \t\r\n");
    if (!command) continue;

    if (rate == 0 && !strcmp(command, "scale")) is_in_tune = set_up(false);
    else if (rate == 0 && !strcmp(command, "registers")) is_in_tune = set_up(true);
    else if (rate == 0) refuse("expected scale");
    else if (!strcmp(command, "hold")) perform(samples, &pose, false);
    else if (!strcmp(command, "ramp")) perform(samples, &pose, true);
    else if (!strcmp(command, "volume")) set_volume();
    else refuse("expected hold, ramp or volume");
  }

  free(line);
  if (ferror(script)) file_failed(argv[1]);
  if (rate == 0) refuse("expected scale");
  save(samples, argv[2]);
  return is_in_tune ? 0 : 1;
}
