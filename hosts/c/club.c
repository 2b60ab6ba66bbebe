// A small program for the club. It reads a line of weather for each day, and shows what the
// volunteers find at seven the next morning. The pump runs between two whole hours each day:
//
//     club 22 7 < january.txt

#include "avanto.h"
#include <math.h>
#include <stdio.h>
#include <stdlib.h>
#include <string.h>

#define COUNT(array) (sizeof(array) / sizeof *(array))

enum { MORNING = 7, HOURS_PER_DAY = 24 };

static avanto_Point shoreline[] = {{-300, 40}, {-30, 3}, {-9, 2}, {-3, 0},  {4, 0},     {7, 3},
                                   {8, 9},     {11, 10}, {14, 4}, {250, 60}, {100, 700}, {-200, 600}};
static avanto_Point dock[] = {{-1, -2}, {1, -2}, {1, 6}, {-1, 6}};
static avanto_Point hole[] = {{-2, 6}, {2, 6}, {2, 10}, {-2, 10}};

static const avanto_Site site = {
    .shoreline = {shoreline, COUNT(shoreline), 0},
    .dock = {dock, COUNT(dock), 0},
    .hole = {hole, COUNT(hole), 0},
    .pump = {.position = {0, 6.5}, .litres_per_second = 25, .heading_degrees = {true, 0}},
    .first_cover = {.black_ice = 150000},
};

typedef struct { int from, to; } Schedule;
typedef struct { double low, high, wind, noon_sun, precipitation, bottom_water; } Day;

static bool is_pump_on(Schedule schedule, int clock) {
  if (schedule.from <= schedule.to) return schedule.from <= clock && clock < schedule.to;
  return clock >= schedule.from || clock < schedule.to;
}

// The air is warmest at two in the afternoon, and the sun is up from nine to three.
static avanto_Hour hour_of(Day day, Schedule schedule, int clock) {
  double warmth = (1 + cos((clock - 14) * M_PI / 12)) / 2;
  double daylight = 9 < clock && clock < 15 ? cos((clock - 12) * M_PI / 6) : 0;
  return (avanto_Hour){
      .air_celsius = day.low + (day.high - day.low) * warmth,
      .wind_metres_per_second = day.wind,
      .sun_watts_per_square_metre = day.noon_sun * daylight,
      .precipitation_millimetres = day.precipitation / HOURS_PER_DAY,
      .bottom_water_celsius = day.bottom_water,
      .is_pump_on = is_pump_on(schedule, clock),
  };
}

// Returns NULL if the day passed, or else the name of the reading that was refused.
static const char *pass_day(avanto_Lake *lake, Day day, Schedule schedule) {
  static const char *const readings[] = {
      [avanto_Reading_air] = "air temperature",
      [avanto_Reading_wind] = "wind",
      [avanto_Reading_sun] = "sunlight",
      [avanto_Reading_precipitation] = "precipitation",
      [avanto_Reading_bottom_water] = "bottom water temperature",
  };

  avanto_Hour hours[HOURS_PER_DAY];
  for (int i = 0; i < HOURS_PER_DAY; i++) hours[i] = hour_of(day, schedule, (MORNING + i) % HOURS_PER_DAY);
  avanto_NothingOrBadHour passed = avanto_Lake_pass_hours(lake, (avanto_HourSlice){hours, HOURS_PER_DAY});
  return passed.kind == avanto_NothingOrBadHour_ok ? NULL : readings[passed.failed.reading];
}

static void print_morning(const avanto_Lake *lake, int number) {
  static const char *const materials[] = {
      [avanto_Material_black_ice] = "black ice",
      [avanto_Material_snow_ice] = "snow ice",
      [avanto_Material_slush] = "slush",
      [avanto_Material_snow] = "snow",
  };

  avanto_Opening opening = avanto_Lake_opening(lake);
  if (opening.kind == avanto_Opening_unbounded) printf("%3d %8s", number, "all");
  else printf("%3d %8.1f", number, opening.kind == avanto_Opening_open ? opening.open.square_metres : 0);
  avanto_drop_Opening(&opening);

  avanto_ThinnedSquareList thinned = avanto_Lake_thinned_ice(lake);
  printf(" %11.0f", thinned.size * avanto_square_side * avanto_square_side);
  avanto_drop_ThinnedSquareList(&thinned);

  avanto_Chopping work = avanto_Lake_chopping_work(lake);
  printf(" %8lld %8lld ", (long long)work.kilograms, (long long)work.minutes);

  avanto_Profile profile = avanto_Lake_undisturbed_profile(lake);
  for (size_t i = 0; i < profile.layers.size; i++) {
    avanto_Layer layer = profile.layers.data[i];
    printf("%s %s ", i ? "," : "", materials[layer.material]);
    if (layer.thickness < 1000) printf("<0.1");
    else printf("%.1f", layer.thickness / 1e4);
  }

  puts(profile.layers.size ? "" : " open water");
  avanto_drop_Profile(&profile);
}

static const char hazard_symbols[] = {
    [avanto_Hazard_open_water] = '~', [avanto_Hazard_thinned_ice] = '!', [avanto_Hazard_untested_ice] = '.'};

static char symbol_at(const avanto_Lake *lake, avanto_Point point) {
  avanto_Spot spot = avanto_Lake_spot_at(lake, &point);
  char symbol = spot.kind == avanto_Spot_lake   ? hazard_symbols[spot.lake.hazard]
                : spot.kind == avanto_Spot_dock ? '='
                                                : '#';
  avanto_drop_Spot(&spot);
  return symbol;
}

static void print_map(const avanto_Lake *lake) {
  puts("\nAfter the last morning's chopping. North is up, and a row is one metre.");
  for (double north = 30.5; north > -2; north--) {
    for (double east = -17.75; east < 18; east += 0.5) putchar(symbol_at(lake, (avanto_Point){east, north}));
    putchar('\n');
  }

  puts("# Land.  = Dock.");
  for (avanto_Hazard hazard = 0; hazard < COUNT(hazard_symbols); hazard++) {
    avanto_Str warning = avanto_Hazard_warning(hazard);
    printf("%c %.*s\n", hazard_symbols[hazard], (int)warning.size, warning.data);
  }
}

static bool read_clock(const char *text, int *clock) {
  char extra;
  return sscanf(text, "%2d%c", clock, &extra) == 1 && 0 <= *clock && *clock <= HOURS_PER_DAY;
}

// Returns false if the line couldn't be used.
static bool run_day(avanto_Lake *lake, Schedule schedule, const char *line, int number) {
  Day day;
  char extra;
  if (sscanf(line, "%lf %lf %lf %lf %lf %lf %c", &day.low, &day.high, &day.wind, &day.noon_sun,
             &day.precipitation, &day.bottom_water, &extra) != 6) {
    fprintf(stderr, "day %d: expected six numbers\n", number);
    return false;
  }

  if (day.low > day.high) {
    fprintf(stderr, "day %d: the low is above the high\n", number);
    return false;
  }

  const char *refused = pass_day(lake, day, schedule);
  if (refused) {
    fprintf(stderr, "day %d: the %s is out of range\n", number, refused);
    return false;
  }

  print_morning(lake, number);
  avanto_Lake_chop(lake);
  return true;
}

// Returns false if a day couldn't be read or used.
static bool run_days(avanto_Lake *lake, Schedule schedule) {
  puts("day  open m2  thinned m2  chop kg  minutes  undisturbed lake, from the bottom up, in cm");

  char *line = NULL;
  size_t capacity = 0;
  int number = 1;
  bool is_good = true;
  for (ssize_t size; is_good && (size = getline(&line, &capacity, stdin)) != -1;) {
    bool is_blank = strspn(line, " \t\r\n") == (size_t)size;
    if (!is_blank && line[0] != '#') is_good = run_day(lake, schedule, line, number++);
  }

  free(line);
  if (is_good && !feof(stdin)) {
    fprintf(stderr, "day %d: couldn't read the weather\n", number);
    return false;
  }

  return is_good;
}

int main(int argc, char **argv) {
  Schedule schedule;
  if (argc != 3 || !read_clock(argv[1], &schedule.from) || !read_clock(argv[2], &schedule.to)) {
    fputs("usage: club PUMP_ON_HOUR PUMP_OFF_HOUR < WEATHER, with hours from 0 to 24\n", stderr);
    return 2;
  }

  avanto_LakeOrSiteProblem made = avanto_Lake_new(&site);
  if (made.kind == avanto_LakeOrSiteProblem_failed) {
    avanto_Str message = avanto_SiteProblem_message(made.failed);
    fprintf(stderr, "%.*s\n", (int)message.size, message.data);
    return 1;
  }

  bool is_done = run_days(&made.ok, schedule);
  if (is_done) print_map(&made.ok);
  avanto_drop_Lake(&made.ok);
  if (fflush(stdout) != 0 || ferror(stdout)) {
    fputs("couldn't write the report\n", stderr);
    return 1;
  }

  return is_done ? 0 : 1;
}
